.editor > * { width: 100%; max-width: 56rem; margin-inline: auto }
