{
  "text: This changed to “{text}” while you were editing.": "While you were editing, this changed to “{text}”",
  "text: {row} was removed while you were editing, and you've changed it.": "You've changed this, and it was removed while you were editing: {row}",
  "text: {row} changed while you were editing, and you've removed it.": "You've removed this, and it changed while you were editing: {row}"
}
