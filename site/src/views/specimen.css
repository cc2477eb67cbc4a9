.specimen {
  display: inline-flex;
  flex: none;
  align-items: center;
  box-sizing: border-box;
  border-style: solid;
  outline-style: solid;
  line-height: 1;
  white-space: nowrap;
  user-select: none;
}
