/* The dialog is drawn inside a card, whose text is centered. */
h2, form { text-align: start }
h2 { margin-bottom: 0.75rem }
