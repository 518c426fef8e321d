.writing {
  font-family: var(--font-heading);
  font-size: var(--writing-size, 1.15rem);
  line-height: 1.6;
  overflow-wrap: anywhere;
}

p { margin: 0 }
p + p { margin-top: var(--paragraph-gap, 0.8em) }

.hidden-name {
  display: inline-block;
  width: 3.2em;
  height: 0.95em;
  border-radius: 2px;
  background: var(--foreground);
  vertical-align: -0.12em;
}
