# Find the Existing Button

You've inherited five families of buttons, and a design has just arrived with a sixth. Give this page
the design's look, and it tells you which button to reuse and gives you the CSS that makes up the
difference. It comes with a made-up catalog of 118 buttons, and you can give it your own.

The page is written in Stet, and has no server. To start it, run `stet run --watch` in this folder, and
open http://127.0.0.1:8080.

## Finding a button

The look that you want is called the *sample*. You can adjust it with the controls, start from one of
four designs, or paste a design's CSS. On a first visit, press "Paste CSS", paste this, and press "Use it":

```css
.sign-up {
  background: #2563eb;
  color: white;
  height: 40px;
  padding: 0 16px;
  border-radius: 10px;
}
.sign-up:hover { background: #1e40af; }
```

The page gives its verdict:

> You very nearly have this button.
> Use Atlas's Button primary medium rounded. It matches exactly with 2 overrides.

Press the button's name there to open its details, which have the code to copy:

```html
<Button variant="primary" size="medium" shape="rounded" class="adjusted-9364268755">
  Create account
</Button>
```

```css
.adjusted-9364268755 {
  border-radius: 10px !important;
}

.adjusted-9364268755:hover:not(:disabled) {
  background-color: #1e40af !important;
}
```

The details also let you try the button's other options, and show where each of its styles comes from.
Below the verdict, all the buttons are ranked, and *lookalikes* share one card. "Compare states" opens
a tray that shows the finalists hovered, focused and disabled.

## Searching your own catalog

Keep that sample, open the Catalog tab, and press "Edit catalog". Replace its text with this, press
"Use it", and go back to the Matches tab:

```
family Shop
component Buy
  option tone solid quiet
  option size regular small
  ban tone=quiet size=small because It's too easy to miss.
  shared brand:#2563eb
  style height:40 padding:16 radius:4 weight:600 hover_fill:shade
  style ring_color:$brand ring_width:2 ring_offset:2
  style tone=solid fill:$brand ink:white
  style tone=quiet ink:$brand
  style size=small height:32
  uses 12 tone=solid size=regular
component OldBuy extends Buy retired
  option tone solid
  option size regular
  style radius:10
```

A component with all of its options chosen is a *variant*. Buy has three, since one combination is
banned, and OldBuy has one. OldBuy looks the same as the sample and Buy solid regular is 5 points off,
but the verdict is:

> You very nearly have this button.
> Use Shop's Buy solid regular. It matches exactly with 2 overrides.
> OldBuy looks closer, but it's retired.

## What's proved, and what's only tested

The rules in this section must always hold. They're proved for every sample and every catalog that the
page accepts. The first three are SPEC.md's.

- **Only permitted combinations are offered.** Every variant has an allowed value for each option and
  breaks no ban, and every such combination has a variant. A child has its parent's bans and its own,
  and loses no option. That no variant is found twice is only tested.
- **Applying the listed overrides gives the sample** in all 19 properties, and each override changes
  something. That their CSS does the same in a browser is only tested.
- **A retired button never ranks above a supported lookalike.** The two share a card, with the supported
  one first.
- **Two buttons are lookalikes just when they agree in all that shows at rest,** as "Looking the same"
  describes below. That they're then drawn with the same pixels is only tested.
- **The search loses, adds and repeats no variant.** No appearance has two cards, and no card is empty.
- **The cards and their lookalikes are in the order that "The ranking" gives below.** Only a card that
  looks the same as the sample has 0 points, and a card only passes a closer one by having more uses.
  What a difference costs is only tested, and so is the order of lookalikes that tie in everything.
- **Corners cost points just when both buttons show them and they differ.** Unless both show them, a
  radius never changes the points.
- **The verdict is the best-ranked card that has a supported button,** and there is one whenever a
  supported button is searched. If one of those looks the same as the sample, so does the verdict's. It
  never names a retired button, and a retired card is pointed out just when one is closer.
- **The family that you work in never changes the cards' members, points, supported uses or order.**
  You're never sent to another family for a look that a supported, searched button of yours has. If a
  supported, searched button needs no overrides, you're sent to one that needs none, unless that would
  take you out of your family.
- **Each of a variant's properties comes from the last style that applies and sets it,** or else is the
  default, and is within its limits. A child's styles follow its parent's, and its shared values win,
  even in the styles that it inherits. A hover shade's color, and the list of styles that lost, are only
  tested.
- **Reading a catalog never crashes,** whatever its text, unless it runs out of memory or stack. An
  accepted one keeps exactly the text that was given, has 1 to 2,000 variants, and isn't too long.
- **Your catalog is only forgotten after you say yes to a question,** which "Back to the made-up catalog"
  asks, though "Use it" replaces it without asking. The page only writes to the browser's storage as it
  uses or forgets a catalog.
- **Each declaration that's found in a paste is used or listed.** It's listed as left out just when
  nothing was read from it, and as overruled just when one of its values lost to a different one. Each
  value that's read is within its property's limits.
- **A change or a paste leaves the sample's other properties alone,** apart from the hover fill when it
  sets the fill, and the border's color when it sets the border's width.

The proofs don't rule out a crash anywhere but in reading a catalog. Everything else is only tested:

- **Reading a catalog** is only tested for which texts are accepted, and that every line is used as it's
  written. Generated catalogs are compared with a model, and the made-up variants with looks that were
  worked out by hand.
- **Reading a paste** is only tested for finding its declarations, which element and state each is for,
  and which value wins. Generated pastes are compared with the parts that they were built from.
- **The page around the rules** is only tested, including what it gives them and what it shows. So are
  links, undo, the dialogs, what's saved and what outlasts a change of catalog.
- **What a browser draws** is tested in Chromium. Each made-up variant's CSS is applied to a real button
  for seven samples, and compared with the sample in every state. The focus ring is tried on other
  style sheets too. Lookalikes are compared by their pixels, and the speed is timed at 2,000
  combinations.

## The other rules

### The sample

- Its hover fill follows its fill until you pick another, and a new border that has no color is given a
  dark one. Its label is only for previews.
- Undo takes back one entry or press, or a whole run of drags on one control. It doesn't outlast a reload.

### Looking the same

- Only the button at rest counts. So lookalikes can differ in other states, and can need overrides that
  you can't see.
- Any radius of half the height or more is a pill, and all transparent colors are alike.
- A border counts as padding if it's transparent, or is any strength of a solid fill's own color.
- A button with no fill, no visible border and a flat shadow shows no corners. Its radius is still
  overridden, and the tray still draws it.

### The ranking

- A difference is measured in points, each about a pixel of height, with weights that were chosen by
  eye. Colors are compared in Oklab as they're drawn: a fill on white, and a label or a border on its fill.
- The slightest difference costs a point, and one that can hardly be seen still costs its full points.
  So 4px of a #2563ec border on #2563eb is 12 points off.
- A card earns a head start at 1, 10, 50 and 200 uses of its supported variants. Each step is worth 0, 1
  or 4 points, as "Existing use counts" says, so use makes up at most 0, 4 or 16.
- A card that looks the same as the sample comes first. The rest go by their points less their head
  start, and then by those uses.
- Among lookalikes, supported ones come first, then those of the family that you work in, then those
  with fewer overrides, then the more used, and then the earlier in the catalog. The first one names the
  card, the verdict and the finalist.
- That order is all that "I work in" changes, and it doesn't turn your family on. The details and the
  pins use it even while your family is off.
- The tray holds the top three cards, even retired ones, until you pin up to four buttons. The pins are
  ranked by their own uses alone, so their order can differ from their cards'.

### The code to copy

- Every declaration is `!important`, so that it beats any of the component's that aren't.
- A new fill comes with the hover fill, which it would otherwise hide, and a new border is written whole.
  If any of the focus ring's properties is overridden, the whole ring is written, as a solid one. Only
  the properties that differ are listed as overrides.
- The class is `adjusted-` and the first ten hex digits of the SHA-256 of the CSS, with `&` for the class.
  So the same CSS always has the same class, and two different sets share one about once in a trillion.
  A button that needs no overrides has no class.

### Links

- The address keeps the sample, the families that are off, the one that you work in, the weight of use
  and the pins. It follows a change after 300 ms, and "Copy link" brings it up to date and copies it whole.
- A link doesn't carry its catalog, and one that names none is the made-up catalog's. If it's opened
  with a different one, it restores what it can, and warns you. A pin then needs its options in the
  same order. The family that you work in always needs exactly the same name, case and all.
- Two catalogs count as the same if they differ only in comments, spacing or the order of a component's
  lines. Options, bans, styles and `about` lines have to keep their own order.

### Writing a catalog

    family NAME [DESCRIPTION]
    component NAME [extends PARENT] [retired | base]
    about TEXT
    option NAME VALUE…
    ban OPTION=VALUE… because REASON
    shared NAME:SETTING…
    style [OPTION=VALUE…] PROPERTY:SETTING…
    uses COUNT OPTION=VALUE…

- A component belongs to the family above it, and the other lines belong to the component above them in
  that family, in any order. Indentation, blank lines and lines that start with `//` don't matter.
- Names and option values are made of ASCII letters, digits, `-` and `_`, and their case matters.
- A setting is a color, a whole number, a keyword, `$NAME` for a shared value, or `shade` for the usual
  hover shade of the fill. Any color but the fill can be `shade`.
- A parent comes earlier, in any family. A child inherits its options, bans, shared values and styles,
  and nothing else. Declaring an option again replaces its values. A base is never offered.
- A `uses` line names every option once. Several `about` lines are joined. If one style sets a property
  twice, the later setting wins.
- Every family is counted and shown, even one that offers nothing.

| Property | Takes | Default |
|-|-|-|
| `fill`, `border_color`, `hover_fill` | a color | `transparent` |
| `ink`, `ring_color` | a color | `#000000` |
| `height` | 20 to 64 pixels | `32` |
| `padding` | 0 to 48 pixels | `8` |
| `radius` | 0 to 999 pixels | `0` |
| `border_width` | 0 to 4 pixels | `0` |
| `shadow` | flat, soft, raised or hard | `flat` |
| `typeface` | sans, serif or mono | `sans` |
| `font_size` | 10 to 24 pixels | `14` |
| `weight` | 300 to 900 | `400` |
| `tracking` | 0 to 20 hundredths of an em | `0` |
| `letter_case` | as_written or uppercase | `as_written` |
| `ring_width` | 0 to 6 pixels | `1` |
| `ring_offset` | 0 to 6 pixels | `0` |
| `opacity` | 10 to 100 percent | `50` |
| `grayscale` | 0 to 100 percent | `0` |

A catalog is used whole or not at all. It's refused if it offers nothing, is over a limit, or has any of
these mistakes, which are listed with their line and the word at fault:

- A line can't be read, has no component or family above it, or has a word that's no setting, such as `4px`.
- A line names an unknown parent or property, or an option or a value that its component doesn't have.
- A family or a component is repeated, or a line names one option twice. Or a component repeats an
  option, an option's value, a shared name or a combination's uses.
- A banned combination has uses, or a component that isn't a base permits nothing.
- A permitted combination ends up with a setting that's missing, circular or unsuitable for its property.
  Settings that none ends up with don't matter, so a base may use a shared value that only its children
  define.

A broken setting is listed once, with up to five of the components that it breaks, and a circle is blamed
on its latest line. A name that may have been lost to one mistake isn't listed as missing too.

### Changing the catalog

- The sample and the weight of use stay. A family stays off, or stays yours, while the catalog has one
  of that name. A pin stays while its component has the same choices, in any order of options. Any that
  leave the catalog are forgotten.
- The browser keeps the text just as it was written, and other tabs follow a change. If it can't be
  saved, the page says so, and searches it until a reload.
- If the saved text can't be used, it's kept, and the page warns you and searches the made-up catalog.
  "Mend it" opens the saved text with any edits that you've made to it, and drops edits to any other text.
- The dialog keeps your edits until they're used or canceled, or the page is reloaded. With no edits, it
  opens whichever catalog is current. You can download its text, or open a file in its place.
- A file is refused, and leaves the text alone, if it's too long, isn't UTF-8 or has a zero byte. A byte
  order mark is dropped, and Ctrl+Z goes back no further than the file's text.
- In the text, Tab indents, Escape lets Tab move on, and a second Escape closes the dialog.

### Pasted CSS

The dialog keeps its text until that's used or canceled, or the page is reloaded. Ctrl+Z goes back no
further than "Try an example".

**Values** are rounded to whole units, and padding above and below is ignored. A list of fonts is known by
its first, if that has the word "mono", "sans" or "serif" in its name, and otherwise by its first generic
family. A `border-style` or `outline-style` of `none` is a width of 0, and other styles are left out.

**Comments** are skipped. Outside quotes, round brackets and `/* */`, so is a `//` that starts a line or
follows a space or a tab, with the rest of its line.

**The last `!important` value wins,** or else the last value, whatever the selectors' specificity. Values
are compared after rounding, however they're spelled, so `color: #fff` doesn't overrule `color: white`.
Each declaration is listed by itself, even if it was pasted twice.

**The button's rules are those whose selectors name the fewest elements,** as divided by a space, `>`, `+`
or `~` outside brackets. So `.btn svg` is left out beside `.btn`. A nested rule counts with its parents, a
list counts as its shortest member, and bare declarations count as one. A selector counts even if its rule
is empty or inside `@media`, but the steps of `@keyframes` don't.

**A rule is for the first of these states that it names,** or else for the button at rest:

1. It's disabled by `:disabled`, `[disabled]`, `[aria-disabled="true"]` or a class whose name ends in
   `disabled`. No other class or attribute names a state.
2. It's hovered by `:hover`.
3. It's focused by `:focus`, `:focus-visible` or `:focus-within`. That's keyboard focus, so a rule with
   `:focus` and `:not(:focus-visible)` is left out.

A rule is left out if it's inside an at-rule, is for a pseudo-element, or asks for any other pseudo-class,
such as `:active`. But `:enabled`, `:is(…)`, `:where(…)` and `:not(.primary)` only leave out a rule that
names no state. What's inside `:not(…)` never gives a rule its state, so `.btn:not(:hover)` is at rest. A
list inside `:is(…)` or `:where(…)` has just the first of the three states that it names.

**A list of selectors can set several states,** since each of its shortest members is read by itself. A
declaration is left out only if none of those states can take it. Beside members that aren't at rest, one
at rest only counts if one of them is that very member with more parts added, in any order. So `.btn`
counts beside `.btn:hover` or `.btn:visited`, but not beside `.btn-link:hover`. A nested rule such as
`&:focus` can still give that member a state.

## Limits

- **A catalog** can have 200,000 bytes and 2,000 combinations, counted before bans and without bases. A
  count of uses goes up to 50,000.
- **A name of over 80 characters** is cut short in cards, lists and mistakes, but never in the code to
  copy. The Catalog tab names eight of a component's ancestors, and its details have them all.
- **At 2,000 combinations,** the results follow the sample in 15 to 45 ms, and checking the text takes 0.05
  to 0.4 s at each keystroke. Texts that were built to be hard take up to 6 s and 450 MB. Pasting megabytes
  holds the page for about 2 s for each 100,000 lines.
- **A paste can't always say which element is the button.** Both `.btn__icon` and `body` are taken for it
  beside `.btn`, and `.hero .cta` is left out beside `:root` or `.cta:hover`. Paste the button's rules by
  themselves, with the same ancestors in each.
- **A pasted declaration that runs into the next rule with no semicolon** is taken for part of that rule's
  selector, as in a browser, and is lost without a word.
- **The copied CSS** says only `:disabled`, so it doesn't reach `aria-disabled`. It leaves the button's own
  ring, or the browser's, if no ring property is overridden. It's only tested against style sheets that
  have no `!important`, and that keep their hover fill off a disabled button.
- **Some buttons are told apart though they're drawn alike,** such as two weights that a font lacks, the
  lettering of a label that can't be seen, or a translucent color and the solid one that it blends to.
- **The details don't name a shared value that comes to `shade`.** They say only "a shade of the fill".
- **High-contrast mode hides the fills** of the sample and the buttons that it's compared with.
- **The page has only been tried in Chromium,** and Stet's pages are experimental.

## Working on the code

    stet test             # runs the tests, some of which need Chromium
    stet test --scripts   # also runs those in test/, which compare and time what Chromium draws
    stet prove            # proves the claims
    stet release          # writes the site to site/dist

| In site/src | Has |
|-|-|
| rules/looks/ | A button's 19 properties, and how a change to one of the sample's moves others. |
| rules/components/ | Options, bans and inherited styles, and the variants that they come to. |
| rules/catalog_text/ | Reading a catalog, and finding its mistakes. Start with catalog.stet. |
| rules/pasted_css/ | Reading a design's CSS. Start with css_reader.stet. |
| rules/matching/ | What looks the same, the points, the ranking and the verdict. |
| rules/overriding/ | The overrides, and the markup and CSS to copy. |
| rules/links/ | What a link holds, and how it's written. |
| catalog/ | The made-up catalog's text, and the four designs. |
| state/ | The catalog in use and its draft, the sample, the search, the tray and the address. |
| views/ | What's drawn, with each part's styles and page tests. Their helpers are in steps.tests. |

The files in rules/ are plain functions, with the claims. A change to the made-up catalog also has to be
made in looks.tests, and in the tests' recorded digests. readme.tests runs the two examples above.

The scripts in test/ are JavaScript, since a page test can't add a style sheet or read a picture's pixels.
slow/extremes.mjs takes 24 of the hardest catalogs through the page, and has to be run by hand.

The page uses Stet's look, data_table, code_view, undo, dialog, tabs, toasts, tooltips, icons and
uploads' FileButton. These parts might have fitted, and were left:

- The paste dialog has no **CodeField,** since that keeps Tab until Escape is pressed, and Escape closes it.
- "I work in" is a list of plain names, so it needs neither a **combobox** nor **menus' Select.**
- The rest of **uploads** queues files for a server, and a catalog is one file that's read at once.
- **diff_view** compares lines of text, and an override reads better as two values with swatches.
- **tree_view** would hide rows to open, and a component's ancestry is just one line of names.
- **sortable** would let the tray's order be changed, and that order is the ranking.
- **panes** would resize the sample's panel, whose controls need just one width.
- **shortcuts** has nothing to do here, since every command is a button in sight.
