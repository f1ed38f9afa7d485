/* There's room for two lines, so that the fields below don't move when the verdict changes. */
.verdict { min-height: 6.2rem; }
p { white-space: pre-line; }
