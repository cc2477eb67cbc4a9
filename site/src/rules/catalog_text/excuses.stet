// One mistake doesn't make others. A line with a mistake may have been meant to give a component a
// name, and then the lines that need that name aren't listed too. This file says which mistakes
// excuse which. The readers note each cause that they list, and ask before they list an effect.

// A mistake that may have cost a component some of its names.
pub type Cause =
  | unknown_parent
  | stray_word_in_heading  // It may be a misspelled "extends".
  | line_of_no_kind
  | unread_option
  | unread_shared_value

// A mistake that a lost name would be enough to make.
pub type Effect =
  | unknown_choice  // A line names an option or a value that the component doesn't have.
  | unfitting_uses  // They leave out an option, or their combination is banned or counted already.
  | nothing_permitted
  | missing_shared_value

table may_lead_to(cause: Cause, effect: Effect) -> Bool {
  :unknown_parent        | _                     => true
  :stray_word_in_heading | _                     => true
  :line_of_no_kind       | _                     => true
  :unread_option         | :unknown_choice       => true
  :unread_option         | :unfitting_uses       => true
  :unread_option         | :nothing_permitted    => true
  :unread_shared_value   | :missing_shared_value => true
  _                      | _                     => false
}

// The causes in a component's own lines, and in its ancestors'.
pub type Excuses { causes: List<Cause> }

pub fn Excuses.new() -> Excuses { Excuses { causes: [] } }

pub fn Excuses.add(edit self, cause: Cause) {
  if not @causes.has(cause) { @causes.push(cause) }
}

pub fn Excuses.inherit(edit self, from_parent: Excuses) {
  for cause in from_parent.causes { @add(cause) }
}

pub fn Excuses.cover(self, effect: Effect) -> Bool { @causes.any(it => may_lead_to(it, effect)) }
