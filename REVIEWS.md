# Reviews

## 2027-01-09, at 7e6d4ed

**Tried,** on the built page in Chromium:

- 150 generated catalogs, with changes of family, weighting and pins. Refusals, the cards' names, the
  verdict, the details, the tray and the counts of overrides all agreed with a separate model. "I work
  in" never changed a card's points, uses or place.
- Families named `__proto__`, `007`, `null`, and `shop` beside `Shop`; links and reloads; a catalog
  changed in a second tab; the same file opened twice, with CRLFs and a byte order mark; a phone's width.
- About 90 pastes of odd colors, selectors and broken CSS, and a sheet of 200 KB. Nothing panicked or
  was slow.

I found no bug in "I work in".

### Bugs, worst first

**1. The copied overrides don't give a focus ring to a component that has none.** With Sign-up, use:

    family Shop
    component Buy
      style fill:#2563eb ink:#ffffff height:40 padding:20 radius:8 weight:600
      style hover_fill:shade ring_color:#2563eb ring_width:0 ring_offset:2

Copy Buy's class and CSS onto a real button whose own sheet says `.buy:focus-visible { outline: none }`.
That's the usual way to have no ring, and the page itself reads it as a ring width of 0.

- **Right:** when focused, it has the sample's 2px ring of #2563eb. SPEC.md says that the overrides
  reproduce every property exactly, and README.md that their CSS beats any rule that isn't `!important`.
  A component that says `border: none` does get its border.
- **Seen:** the verdict is "It matches exactly with 1 override", and the CSS has just
  `outline-width: 2px !important`. Chromium draws no ring, and computes `rgb(255, 255, 255) none 2px`.
  It's the same with `outline: 0`. So keyboard users get no ring, and nothing warns of it. Every made-up
  button has a ring, so it takes a catalog of your own.

**2. "Mend it" can open another text than the saved one.** Have a saved catalog that's unusable. I set
`catalog` in local storage to `family Mine`, `component Go` and `style height:99`, on three lines, and
reloaded. Open Edit catalog, type a newline, and press Escape twice. Then press the warning's "Mend it".

- **Right:** it opens the saved text, as README.md says that the warning does.
- **Seen:** it opens the made-up catalog with that newline. "Use it" then replaces the saved text, which
  was never shown, for good. It's rare, since the page itself never saves a text that it can't use.

**3. The details leave out a shared value that comes to `shade`.** Use the catalog below, open Buy, and
choose "Where its styles come from".

    family Shop
    component Buy
      shared hover:shade
      style fill:blue hover_fill:$hover

- **Right:** the hover fill's row names `$hover`. README.md says that the details give the rule and the
  shared value behind each property.
- **Seen:** its "Through" says only "a shade of the fill". The color is right.

### For the owner to decide

Each of these was seen, and may be as you want it.

1. **Should "Use it" ask before it replaces a saved catalog?** Only "Back to the made-up catalog" asks,
   and there's no undo. Open the dialog in one tab, save a catalog in another, and press "Use it" in the
   first: the other tab's work is gone. The only hint is "This text isn't the one that's being searched."
2. **Should your family's retired button name a card?** The ticket puts your family first, and SPEC.md
   puts supported buttons first. The page follows SPEC.md, so with Sign-up and Bedrock chosen, the first
   card is still Atlas's, and not BtnCompat primary md.
3. **Should pins keep the cards' order?** Among pins, only the pinned buttons' uses count. With Sign-up,
   "A lot" and Console, the tray has Button, ToolButton and DialogAction. Pin those three, and ToolButton
   drops to third, though its card is still second.
4. **Should a line right under `family` be a mistake?** It goes to the previous family's last component,
   as the format says. So `style fill:#dc2626` under `family Admin` turns Shop's Buy red, with no warning.
5. **Should a link's pin be dropped if the options have changed places?** Give a component
   `option icon yes no` and `option wide yes no`, pin icon=yes wide=no, and copy the link. Swap those two
   lines, and the link pins icon=no wide=yes. It does warn of another catalog.
6. **Should a declaration that lacks its semicolon be listed?** In
   `.btn { color: white; background: red &:hover { background: blue } }`, the red is neither read nor
   listed. Only `background: blue` is said to be left out.
7. **Should pasted Sass comments be skipped?** `// Primary button` on the line above `.btn { … }` counts
   as part of its selector. So the button's rule is left out and listed, and the height is taken from
   `.btn svg { height: 20px }`.
8. **Should `:not(.focus-visible)` count as `:not(:focus-visible)`?** That class is the polyfill's.
   `.btn:focus { outline: 3px solid red } .btn:focus:not(.focus-visible) { outline: none }` gives the
   sample no ring, and lists the real one as overruled.
