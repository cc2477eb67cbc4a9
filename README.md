# Find the Existing Button

You've inherited five families of buttons, and a design has just arrived with a sixth. This page
searches a made-up catalog by the look that you want. It resolves 118 permitted combinations of
options through inherited rules and shared values, and tells you which button to reuse and what to
override. You can give it your own catalog in place of that one.

It's written in Stet, whose pages are experimental. It has no server, and has only been tried in
Chromium.

    stet run --watch      # serves it at http://127.0.0.1:8080
    stet test             # runs the tests, some of which need Chromium
    stet test --scripts   # also runs those in test/, which compare and time what Chromium draws
    stet prove            # proves the claims
    stet release          # writes the site to site/dist

## Using it

1. **Adjust the sample** with the controls, start from one of four designs, or paste a design's CSS.
2. **Read the matches.** Buttons that look the same fold into one card.
3. **Open a card** to try its other options, see its lookalikes, copy its code, and find which rule
   and shared value gave it each property.
4. **Compare states** in the tray, which shows the finalists hovered, focused and disabled, with the
   overrides that each needs. It holds the top three until you pin up to four of your own.

**"I work in"** puts your family's buttons first among those that look the same, so one of them names
the card, the verdict and the finalist. It doesn't change the cards' points, uses or order, or which
families are searched. A retired button of yours still comes after any supported lookalike.

The Catalog tab lays out every component. The address keeps the sample, the families that are searched,
the one that you work in, the weight of use and the pins, so you can reload it or share it. It follows
a change after 300 ms. "Copy link" brings it up to date, and copies it whole.

## Your own catalog

"Edit catalog", on the Catalog tab, has the current catalog as text. Edit it, paste over it, open a
file or download it. The dialog counts what it offers, or lists its mistakes, and a catalog is used
whole or not at all.

    family NAME [DESCRIPTION]
    component NAME [extends PARENT] [retired | base]
    about TEXT
    option NAME VALUE…
    ban OPTION=VALUE… because REASON
    shared NAME:SETTING…
    style [OPTION=VALUE…] PROPERTY:SETTING…
    uses COUNT OPTION=VALUE…

- Indentation, blank lines and lines that start with `//` don't matter. A component belongs to the
  family above it, and the other lines to the component above them in that family, in any order,
  except that later styles win.
- Names and option values are ASCII letters, digits, `-` and `_`. Case matters.
- A setting is a color, a whole number or a keyword, `$NAME` for a shared value, or `shade` for the
  usual hover shade of the fill. Any color but the fill can be `shade`.
- A parent comes earlier, in any family. A child inherits its options, bans, shared values and
  styles, and declaring an option again replaces its values. Uses, `about`, `retired` and `base`
  aren't inherited. A base is only there to be extended, and is never offered.
- `uses` names every option once, with a count from 0 to 50,000.

| Property | Takes | Default |
|-|-|-|
| `fill` | a color | `transparent` |
| `ink` | a color | `#000000` |
| `height` | 20 to 64 pixels | `32` |
| `padding` | 0 to 48 pixels | `8` |
| `radius` | 0 to 999 pixels | `0` |
| `border_width` | 0 to 4 pixels | `0` |
| `border_color` | a color | `transparent` |
| `shadow` | flat, soft, raised or hard | `flat` |
| `typeface` | sans, serif or mono | `sans` |
| `font_size` | 10 to 24 pixels | `14` |
| `weight` | 300 to 900 | `400` |
| `tracking` | 0 to 20 hundredths of an em | `0` |
| `letter_case` | as_written or uppercase | `as_written` |
| `hover_fill` | a color | `transparent` |
| `ring_color` | a color | `#000000` |
| `ring_width` | 0 to 6 pixels | `1` |
| `ring_offset` | 0 to 6 pixels | `0` |
| `opacity` | 10 to 100 percent | `50` |
| `grayscale` | 0 to 100 percent | `0` |

**Mistakes** come with their line and the word at fault:

- A line that can't be read, or an unknown parent or property.
- An `about`, `option`, `ban`, `shared`, `style` or `uses` line before its family's first component.
- An option or value that the line's component doesn't have.
- A repeated family or component. Within a component, a repeated option, value of an option, shared
  name or combination's uses.
- Uses for a banned combination.
- A setting that a permitted combination ends up with, and that's missing, circular or unsuitable
  for its property. So a base may use a shared value that only its children define.
- A component, other than a base, that permits nothing.

A catalog is also refused if it offers nothing, has over 200,000 bytes, or has over 2,000
combinations, counted before bans and without bases.

**Using it** replaces the made-up catalog everywhere. The sample and the weight of use stay. So do
the pins that are still offered, and a family that was off stays off. The others are on. The family
that you work in stays if there's still one of that name, and otherwise goes back to "Any family".

**The browser keeps the text** just as it was written, and the page says so if it can't. If the saved
text has become unusable, the page warns you and searches the made-up catalog. "Back to the made-up
catalog" asks first, and then forgets yours.

**A link doesn't carry the catalog.** Opened with a different one, it restores what it can, and warns
"This link was made with another catalog." Old links count as the made-up catalog's.

### What it decides about a catalog

- **A line can't name one option twice,** as in `style size=s size=m …`, which would never apply.
  Several `about` lines are joined. If a style sets a property twice, the later setting wins.
- **A word that's no setting,** such as `4px`, is a mistake wherever it is. A number that's out of
  range, even 9999, is only one if a permitted combination ends up with it.
- **A broken setting is listed once,** with up to five of the components that it breaks. A circle is
  blamed on its latest line. A name that may have been lost to one mistake isn't listed as missing too.
- **Every family counts,** even one that offers nothing.
- **A pin is still offered** if the same component has the same choices, in any order of options. A
  pin or a family that leaves the catalog is forgotten. A link only has a pin's values, so with another
  catalog they have to be in the same order.
- **For links, it's the same catalog** if only its comments or spacing have changed, or the order of
  a component's lines. Options, bans, styles and `about` lines have to keep their own order.
- **A catalog that can't be saved** is still searched until the page is reloaded. A saved text that
  has become unusable is kept. Other tabs follow a change of catalog.
- **"Mend it", in the warning, opens the saved text,** with any edits that you've made to that text.
  Edits to any other text are dropped.
- **A file is refused,** and leaves the dialog's text alone, if it's too long, isn't UTF-8 or has a
  zero byte. A byte order mark is dropped. Ctrl+Z goes back as far as the file's text, and no further.
- **The dialog keeps its edits** until they're used or canceled, but not across a reload. In the text,
  Tab indents, Escape lets Tab move on, and a second Escape closes the dialog. If you changed nothing,
  or changed it back, "Edit catalog" opens whichever catalog is current by then.
- **A name of over 80 characters is cut short** in cards, lists and mistakes, but never in the code to
  copy. The Catalog tab names eight of a component's ancestors, and its details have them all.

**Speed.** At 2,000 combinations, the results follow a change to the sample in 15 to 45 ms. The text
is checked at each keystroke, which for that many takes 0.05 to 0.4 s. Texts that were built to be
hard, such as a circle of 16,000 shared values under 2,000 components, take up to 6 s to check or to
show, and 450 MB. Pasting megabytes holds the page while the browser lays them out, for about 2 s
for each 100,000 lines.

## The rules that it keeps

| Rule | Proved | Only tested |
|-|-|-|
| Only combinations that a component permits are offered. | Every variant has one allowed value for each option, and breaks none of its component's bans. The catalog has a variant for every such combination. A child has its parent's bans and its own, and loses no option. | That none is found twice, and that the page offers nothing else, even from a link. |
| Applying the listed overrides reproduces the sample exactly. | For any look and any sample, applying them gives the sample in all 19 properties, and each one changes something. | That the CSS written for them does the same in a browser, even beside other buttons' overrides. That's tried on the made-up buttons, and the focus ring on other sheets too. |
| A retired component never ranks above a supported one with the same appearance. | The two share a card, with the supported one first, whichever family you work in. A retired one is never recommended. | That the same appearance means the same pixels. |

A variant is a component with all of its options chosen. The proofs hold for any catalog that's
accepted, and they all share three gaps:

- **Reading a catalog's text is only tested:** which texts are accepted, that each line is read as it's
  written, that a component gets the right parent and uses, and that no base is offered.
- **The page around the rules is only tested:** that it gives them your sample, the families that are
  on and the one that you work in, and that it shows their answers. So are links, undo, and what
  outlasts a change of catalog.
- **They don't rule out a crash,** except in reading a catalog. The page crashes if the made-up catalog
  has a mistake.

Within those gaps, it's also proved that:

- **An accepted catalog keeps exactly the text that was given,** of at most 200,000 bytes, and has 1 to
  2,000 variants. That it's used whole or not at all, with no line or component dropped, is only tested.
- **Reading a catalog never crashes,** whatever its text, unless it runs out of memory or stack. Its
  speed and memory are only tested.
- **Your catalog is only forgotten after you say yes to a question,** though "Use it" replaces it
  without asking. The page only writes to the browser's storage as it uses or forgets a catalog. What it
  writes and reads back is only tested.
- **The search** loses no variant, adds none and repeats none. No appearance has two cards, and no card
  is empty.
- **The ranking** puts a card that looks the same as the sample first, and only that one has 0 points.
  The rest go by their points less their head start, and then by their supported variants' uses. So a
  card only passes a closer one by having more uses, and makes up at most 0, 4 or 16 points. Lookalikes
  are in the order given under "Within a fold", below. How many points a difference costs is only tested.
- **The family that you work in** never changes which buttons share a card, or the cards' points,
  supported uses or order. You're never sent to another family for a look that yours has, if your
  button is supported and searched. That lookalikes which tie in everything keep the catalog's order is
  only tested.
- **The recommendation** is the best-ranked card that has a supported button, and there is one whenever
  a supported button is searched. If one of those looks the same as the sample, so does the recommended
  one. If one needs no overrides, you're sent to one that needs none, unless that would take you out of
  the family that you work in. A retired card is pointed out just when one is closer than the
  recommended one.
- **Two looks have the same appearance** just when they agree in every property at rest, apart from
  the radii and borders that can't be seen, as described below, and the hue of a transparent color.
- **Corners** cost points just when both buttons show them and they differ. Unless both show them, a
  radius never changes the points, and one that can't be seen never splits a card.
- **Each of a variant's properties** is within its limits, and comes from the last rule that applies
  and sets it, through any shared values, or else is the default. A child's rules come after its
  parent's, and its shared values win. The color of a hover shade, and the list of rules that lost, are
  only tested.
- **Whatever CSS is pasted,** each value that's read from it is within its property's limits. Which
  element and which state a pasted rule is for is only tested, and so is that anything is read at all.
- **Each declaration that's found in a paste is used or listed.** It's listed as left out just when
  nothing was read from it, and as overruled just when one of its values lost to a different one, so
  never as both. Which value wins is only tested, and so are skipping comments and finding the
  declarations: one that runs into the next rule with no semicolon is lost without a word.
- **A change or a paste leaves the sample's other properties alone,** apart from the hover fill when
  it sets the fill, and the border's color when it sets its width.

### Where the tests take over

- **Inheritance.** All 118 variants are compared with looks that were worked out by hand, in
  site/src/catalog/looks.tests, so a change to the catalog has to be made there too. Generated lines
  of components are compared with a model that never merges them. answers.tests, beside it, has digests
  of all that the made-up catalog answered before it was written as text, which "Any family" still gives.
- **Catalogs.** Generated ones are written as text, with their lines shuffled, and what's refused or
  offered is compared with a model. test/largest.mjs times four of 2,000 combinations in Chromium.
  slow/extremes.mjs takes 24 of the hardest texts through the page, and has to be run by hand.
- **The overrides' CSS.** test/overrides.mjs has Chromium apply it to a real button, for every variant
  and seven samples, and compares the pixels and computed styles with the sample's in each state, and
  when it's hovered as well as focused or disabled. All of those overrides share one sheet, in both
  orders. The components have no style sheets, so each is given two: a plain one before the
  overrides, and one after them with stronger selectors and `border: none`. Both keep their own hover
  fill off a disabled button, and neither says `!important`. test/rings.mjs tabs to buttons whose
  sheets turn the ring off, restyle it or leave the browser's, with every mix of its overrides.
- **Links.** test/link.mjs copies one under two hosts and three paths, and opens it in a new Chromium.
- **The catalog dialog.** Generated runs of edits, files and undos, and of leaving it while other tabs
  save, are expected to give one whole text with just your edits.
- **Pasted comments.** Generated pastes are expected to read as they do without their `//` comments.
- **Pasted lists.** Generated lists of selectors are compared with their members, read one by one.
  Listing a selector's own hovered, focused or disabled form beside it is expected never to change
  what it gives the button at rest.
- **"Looks the same".** test/lookalikes.mjs draws the catalog and 180 small changes to six of its
  buttons. It expects the page to call one of those like a catalog button just when their pixels are
  equal, apart from the smoothing along a corner's curve. Some samples that it doesn't try are told
  apart though they're drawn alike: two weights that a font lacks, the lettering of a label that can't
  be seen, or a translucent color and the solid one that it blends to.

## What it decides where the brief is silent

- **"Looks the same" means at rest.** Any radius of half the height is a pill. A border that can't
  be seen counts as padding: one that's transparent, or any strength of a solid fill's own color.
  Lookalikes can still differ in other states, which the tray shows. They can also need overrides
  that you can't see, since those match the sample exactly.
- **A button with no fill, no visible border and a flat shadow shows no corners.** Its radius is no
  part of its appearance, and corners cost points only when both buttons show them. The radius is
  still listed as an override, and the tray still draws it.
- **Difference is in points,** each about a pixel of height. Colors are compared in Oklab as
  they're drawn: a fill on white, and a label or a border on its fill. The weights were chosen by eye,
  and even the slightest difference costs a point.
- **A difference that can hardly be seen keeps its points.** A border's width costs 3 points a pixel
  whatever its color, so 4px of #2563ec on #2563eb is "a relative", 12 points off. A weight that the
  font lacks, and the lettering of a label that can't be seen, cost their full points too.
- **Use earns a head start** at 1, 10, 50 and 200 uses. Each step is worth 0, 1 or 4 points, so
  with "A lot", use may make up 16. A retired component's uses earn nothing, though it's still ranked
  by how it looks.
- **Within a fold,** supported variants come first, then those of the family that you work in, then
  those with fewer overrides, then the more used. So your family's retired buttons only pass other
  retired ones: the brief's rule about retired components outranks the choice.
- **The family that you work in comes first in the details and among the pins even while it's off,**
  since those show buttons that aren't searched. A link has to spell its name exactly, case and all.
- **A later rule wins,** and a child's rules follow its parent's. A shared value that a child
  redefines also changes the rules that it inherits.
- **The overrides' CSS is all `!important`,** so that it beats any of the component's rules that
  aren't. A new fill comes with the hover fill, which it would otherwise hide, and a new border is
  written whole. So is the focus ring, if any of its properties is overridden: it's solid, with the
  sample's color, width and offset, though only those that differ are listed.
- **Each set of overrides has its own class,** so several can share one app. It's `adjusted-` and the
  first ten hex digits of the SHA-256 of their CSS, with `&` for the class. So the same CSS has the
  same class on any visit, whatever the label or the component. Two different sets share one with a
  chance of 1 in 2^40, or about one in a trillion. A button that needs no overrides has no class.
- **The sample's hover fill follows its fill** until you pick another, and a new border that has no
  color is given a dark one. The label is only for previews.
- **Undo takes back one entry or press,** or all of a run of drags on one control. The paste dialog
  keeps its text until that's used or canceled. Neither outlasts a reload. In that text, Ctrl+Z stops
  at "Try an example".

## Pasted CSS

Values are rounded to whole units, and padding above and below is ignored. Declarations that the
sample can't take are listed as left out. As in a browser, one that runs into the next rule with no
semicolon is taken for part of that rule's selector. A list of fonts is known by its first, if that
has the word "mono", "sans" or "serif" in its name, and otherwise by its first generic family.
`border-style: none` is read as `border: none` is, as a width of 0, and so is `outline-style: none` for
the ring. Other styles are left out.

**Comments** are skipped. Outside quotes, round brackets and `/* */`, so is a `//` that starts a line
or follows a space or a tab, with the rest of its line.

**Which value wins.** Each property has its last `!important` value, or else its last value.
Specificity is ignored, since CSS can't say which classes the button has, so `body { background: #eee }`
after `.btn` turns the sample gray. A declaration is listed as overruled if any value that was read
from it differs from the winner, even if its other values are used. Values are compared after
rounding, however they're spelled, so `color: #fff` doesn't overrule `color: white`. Each
declaration is listed by itself, so words that were pasted twice can show twice, or once on each line.

**Which rules are the button's.** Those whose selectors name the fewest elements, as divided by a
space, `>`, `+` or `~` outside brackets. A nested rule counts with its parents, a list counts as its
shortest member, and bare declarations count as one. The declarations under any longer selector are
left out and listed, such as those of `.btn svg` beside `.btn`. A selector counts even if its rule is
empty or inside `@media`, but the steps of `@keyframes` don't.

That rule has limits, since CSS can't always say which element is the button:

- An icon with a class of its own, such as `.btn__icon`, can't be told from the button.
- Any shorter selector is taken for the button's. Beside `:root` or `.cta:hover`, `.hero .cta` is
  left out, and so is `.cta` when it's nested in `.hero`. Paste the button's rules by themselves,
  with the same ancestors in each.
- So a hovered rule never changes the sample at rest, unless its selector is the shorter one and
  leaves the button's own rules out.

**Which state a rule is for.** The first of these that it names, or else the button at rest:

1. Disabled, by `:disabled`, `[disabled]`, `[aria-disabled="true"]` or a class whose name ends in
   `disabled`. No other class or attribute names a state, not even `.hover` or `[data-disabled]`.
2. Hovered, by `:hover`.
3. Focused, by `:focus`, `:focus-visible` or `:focus-within`. That's keyboard focus, so a rule that
   says `:not(:focus-visible)` along with `:focus` is left out.

A rule is left out, whichever state it names, if it's inside an at-rule, is for a pseudo-element, or
asks for any other pseudo-class, such as `:active` or `:has(…)`. `:enabled`, `:is(…)`, `:where(…)`
and `:not(.primary)` only leave out a rule that names no state. What's inside `:not(…)` never puts a
rule in the state that it names, so `.btn:not(:hover)` is at rest.

**A list can set several states,** since each of its shortest members is read by itself. A
declaration is left out only if none of those states can take it.

There's one exception. When some of those members aren't at rest, one that's at rest only counts if
one of them is that very member with more parts added, in any order. So `.btn` counts beside
`.btn:hover`, `.btn:visited` or `.btn.disabled`, but not beside `.btn-link:hover` or `.btn--disabled`,
which are other classes, and `.btn.active` doesn't count beside `.btn:hover`. A rule that's nested in
such a list can still give that member a state, as `&:focus` does.

A list inside `:is(…)` or `:where(…)` has just one state, the first of the three above that it names.

## Limits

- **The copied CSS doesn't reach `aria-disabled`.** It says only `:disabled`, though a paste counts both.
- **It leaves the browser's own ring if no ring property is overridden,** or whatever other ring the
  button has.
- **High-contrast mode hides the fills** of the sample and the buttons that it's compared with.
- **Only the pinned buttons' uses order the pins,** so their order can differ from their cards'.
- **The details don't name a shared value that comes to `shade`.** They say only "a shade of the fill".

## The code

| In site/src | Has |
|-|-|
| rules/looks/ | A button's 19 properties, and how a change to one of the sample's moves others. |
| rules/components/ | Options, bans and inherited styles, and the variants that they come to. |
| rules/catalog_text/ | Reading a catalog, and finding its mistakes. |
| rules/pasted_css/ | Reading a design's CSS. |
| rules/matching/ | What looks the same, the points, the ranking and the verdict. |
| rules/overriding/ | The overrides, and the markup and CSS to copy. |
| rules/links/ | What a link holds, and how it's written. |
| catalog/ | The made-up catalog's text, and the four designs. |
| state/ | The catalog in use, the sample, the search, the tray and the address. |
| views/ | What's drawn, with the styles and page tests for each part. |

The scripts in test/ are JavaScript, and drive Chromium themselves, since a page test can't add a
style sheet or read a picture's pixels.

It uses Stet's look, data_table, code_view, undo, dialog, tabs, toasts, tooltips, icons and
uploads' FileButton. These parts might have fitted, and were left:

- **code_view's CodeField** edits the catalog, whose mistakes need line numbers. The paste dialog has a
  plain field, since a CodeField keeps Tab until Escape is pressed, and there Escape closes it.
- **combobox** and **menus' Select** are for options that need a search or markup. "I work in" is a
  list of plain names, so it's the browser's own select, in Stet's look.
- **The rest of uploads** queues files for a server, and a catalog is one file that's read at once.
- **diff_view** compares lines of text, and an override reads better as two values with swatches.
- **tree_view** would hide rows to open, and a component's ancestry is just one line of names.
- **sortable** would let the tray's order be changed, and that order is the ranking.
- **panes** would resize the sample's panel, whose controls need just one width.
- **shortcuts** has nothing to do here, since every command is a button in sight.
