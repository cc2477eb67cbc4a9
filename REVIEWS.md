# Reviews

These say what was seen at the time. The first review's bugs 1 and 2 and questions 4 and 7, and all four
of the second's bugs, have since been mended. The owner has left the rest as it is, and README.md has
those that are limits.

## 2027-01-09, at 7e6d4ed

**Tried,** on the built page in Chromium:

- 150 generated catalogs, with changes of family, weighting and pins. Refusals, the cards' names, the
  verdict, the details, the tray and the counts of overrides all agreed with a separate model. "I work
  in" never changed a card's points, uses or place.
- Families named `__proto__`, `007`, `null`, and `shop` beside `Shop`; links and reloads; a catalog
  changed in a second tab; the same file opened twice, with CRLFs and a byte order mark; a phone's width.
- About 90 pastes of odd colors, selectors and broken CSS, and a sheet of 200 KB. Nothing panicked or
  was slow.

I found no bug in "I work in".

### Bugs, worst first

**1. The copied overrides don't give a focus ring to a component that has none.** With Sign-up, use:

    family Shop
    component Buy
      style fill:#2563eb ink:#ffffff height:40 padding:20 radius:8 weight:600
      style hover_fill:shade ring_color:#2563eb ring_width:0 ring_offset:2

Copy Buy's class and CSS onto a real button whose own sheet says `.buy:focus-visible { outline: none }`.
That's the usual way to have no ring, and the page itself reads it as a ring width of 0.

- **Right:** when focused, it has the sample's 2px ring of #2563eb. SPEC.md says that the overrides
  reproduce every property exactly, and README.md that their CSS beats any rule that isn't `!important`.
  A component that says `border: none` does get its border.
- **Seen:** the verdict is "It matches exactly with 1 override", and the CSS has just
  `outline-width: 2px !important`. Chromium draws no ring, and computes `rgb(255, 255, 255) none 2px`.
  It's the same with `outline: 0`. So keyboard users get no ring, and nothing warns of it. Every made-up
  button has a ring, so it takes a catalog of your own.

**2. "Mend it" can open another text than the saved one.** Have a saved catalog that's unusable. I set
`catalog` in local storage to `family Mine`, `component Go` and `style height:99`, on three lines, and
reloaded. Open Edit catalog, type a newline, and press Escape twice. Then press the warning's "Mend it".

- **Right:** it opens the saved text, as README.md says that the warning does.
- **Seen:** it opens the made-up catalog with that newline. "Use it" then replaces the saved text, which
  was never shown, for good. It's rare, since the page itself never saves a text that it can't use.

**3. The details leave out a shared value that comes to `shade`.** Use the catalog below, open Buy, and
choose "Where its styles come from".

    family Shop
    component Buy
      shared hover:shade
      style fill:blue hover_fill:$hover

- **Right:** the hover fill's row names `$hover`. README.md says that the details give the rule and the
  shared value behind each property.
- **Seen:** its "Through" says only "a shade of the fill". The color is right.

### For the owner to decide

Each of these was seen, and may be as you want it.

1. **Should "Use it" ask before it replaces a saved catalog?** Only "Back to the made-up catalog" asks,
   and there's no undo. Open the dialog in one tab, save a catalog in another, and press "Use it" in the
   first: the other tab's work is gone. The only hint is "This text isn't the one that's being searched."
2. **Should your family's retired button name a card?** The ticket puts your family first, and SPEC.md
   puts supported buttons first. The page follows SPEC.md, so with Sign-up and Bedrock chosen, the first
   card is still Atlas's, and not BtnCompat primary md.
3. **Should pins keep the cards' order?** Among pins, only the pinned buttons' uses count. With Sign-up,
   "A lot" and Console, the tray has Button, ToolButton and DialogAction. Pin those three, and ToolButton
   drops to third, though its card is still second.
4. **Should a line right under `family` be a mistake?** It goes to the previous family's last component,
   as the format says. So `style fill:#dc2626` under `family Admin` turns Shop's Buy red, with no warning.
5. **Should a link's pin be dropped if the options have changed places?** Give a component
   `option icon yes no` and `option wide yes no`, pin icon=yes wide=no, and copy the link. Swap those two
   lines, and the link pins icon=no wide=yes. It does warn of another catalog.
6. **Should a declaration that lacks its semicolon be listed?** In
   `.btn { color: white; background: red &:hover { background: blue } }`, the red is neither read nor
   listed. Only `background: blue` is said to be left out.
7. **Should pasted Sass comments be skipped?** `// Primary button` on the line above `.btn { … }` counts
   as part of its selector. So the button's rule is left out and listed, and the height is taken from
   `.btn svg { height: 20px }`.
8. **Should `:not(.focus-visible)` count as `:not(:focus-visible)`?** That class is the polyfill's.
   `.btn:focus { outline: 3px solid red } .btn:focus:not(.focus-visible) { outline: none }` gives the
   sample no ring, and lists the real one as overruled.

## 2027-01-09, a second review, at 46e1cfe

**Tried,** on the built page in Chromium, where the review above didn't look:

- Real keys, clicks and the clipboard: odd numbers, colors and labels, undo and redo, "Copy link",
  "Copy CSS", Download, a file opened over edits, and a canceled file picker.
- Back after a change of catalog, storage that's full or cleared, and labels that are broken in a link.
- 100 runs of 20 random changes, each followed by steps through the details. Each time, the verdict,
  cards, tray and details were the same as in another tab that had just opened the address.
- 90 lookalikes scrolled on a phone, 301 mistakes, dark and high-contrast modes, 24 more pastes, and a
  sheet of 2.4 MB, which took 1.5 s. Nothing panicked.

### Bugs, worst first

**1. "Copy link" copies a link that can't be opened.** On a first visit, press "Copy link", and paste it
anywhere. It's the same after changing the sample.

- **Right:** the whole address, as in the address bar. TICKET.md says that the choice of family "goes
  with a copied link", and in case 6 that the link opens. README.md says that you can share it.
- **Seen:** the page says "The link is copied", and the clipboard has `/?look=%232563eb~…&pins=`, with
  no scheme or host. So whoever gets it can't tell which site it's for, and Chromium, told to go there,
  refuses it as an invalid URL. The tests pass, since their tabs take a bare path. Copying from the
  address bar works.

**2. The copied overrides give the wrong ring to a component that keeps the browser's own.** With
Sign-up, use this catalog, which leaves the ring at its defaults:

    family Shop
    component Buy
      style fill:#2563eb ink:#ffffff height:40 padding:20 radius:8 weight:600 hover_fill:shade

Copy Buy's class and CSS onto a real button whose sheet says nothing of focus, and Tab to it.

- **Right:** the sample's ring, which is solid, 2px wide and 2px from the button. SPEC.md says that the
  overrides reproduce the sample exactly.
- **Seen:** the verdict is "It matches exactly with 3 overrides". Chromium computes
  `rgb(37, 99, 235) auto 2px`, and draws the ring 1px from the button, with a white line around it. It's
  like the first review's bug 1, but this component has a ring, and its `ring_width` is 1.

**3. Ctrl+Z after "Open a file" puts a piece of the old text into the file's.** Save `family Shop`,
`component Buy` and `style fill:red`, on three lines. In Edit catalog, select the last line and delete
it. Open a file that has `family Admin`, `component Save` and `style fill:blue`. Click in the text, and
press Ctrl+Z.

- **Right:** the text from before the file, or else no change.
- **Seen:** the file's text, with `style fill:red` added at its end. That has no mistake, so it can be
  used, with Save turned red. The text from before the file doesn't come back.

**4. A dialog that wasn't edited is kept as a draft, and hides a newer catalog.** Open Edit catalog and
type nothing. Save another catalog in a second tab. In the first, press Escape twice, and then "Edit
catalog".

- **Right:** the new catalog. README.md says that the dialog has the current one, and keeps only edits.
- **Seen:** the old catalog, under "This text isn't the one that's being searched." It's minor, but it's
  one more way into the first review's question 1.

### For the owner to decide

Each of these was seen, and may be as you want it.

1. **Should the tray always have the recommended button?** Make Btn primary md the sample. The verdict
   is Button primary small rounded, but the three finalists are Btn primary md, sm and lg, all retired.
2. **Should the page ask before it drops a catalog's edits?** A reload loses them, as README.md says,
   and so does "Open a file", even if the file is no catalog. Neither asks.
3. **Should a link's pins wait for its catalog?** Open a link that was made with another catalog, heed
   the warning, and use that catalog. The pins don't come back, and have gone from the address too, so
   you need the link again.
4. **Should the overrides reach a button that's disabled by `aria-disabled`?** A paste counts
   `[aria-disabled="true"]` as disabled, but the copied CSS says only `:disabled`. Such a button kept its
   own 30% opacity, where the sample has 50%.
5. **Should a component with no `hover_fill` keep its fill when hovered?** The default is `transparent`,
   as README.md says. So with just `style fill:#2563eb ink:#ffffff`, the tray's hovered button is white
   on white, though a real button with no hover rule stays blue.
6. **Should the buttons keep their colors in high-contrast mode?** With forced colors, the sample and
   the finalists lose their fills, and Sign-up's are all bare black labels at rest.
7. **Should an icon's rule be able to size the sample?** README.md names this gap.
   `.btn { height: 40px } .btn__icon { height: 20px }` gives a height of 20, and lists 40 as overruled.
