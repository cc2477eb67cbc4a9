.specimen {
  display: inline-flex;
  flex: none;
  align-items: center;
  box-sizing: border-box;
  border-style: solid;
  outline-style: solid;
  max-width: 100%;
  line-height: 1.4;
  white-space: nowrap;
  user-select: none;
}

/* Where room is short, the label gives way, since it's the edges that are being compared. */
.text { overflow: hidden; text-overflow: ellipsis; }
