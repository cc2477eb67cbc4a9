// The five families of buttons that the engineer has inherited. They're all made up.

pub table Family | label: Str  | purpose: Str {
  atlas          | "Atlas"     | "The design system, which was meant to replace all the others."
  till           | "Till"      | "The checkout team's fork of Atlas, made in a hurry before a sale."
  billboard      | "Billboard" | "Marketing's buttons, which came from an agency."
  console        | "Console"   | "Small, dense buttons for the staff's own tools."
  bedrock        | "Bedrock"   | "The original kit. It's retired, and still all over the product."
}
