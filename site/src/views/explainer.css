footer {
  display: grid;
  grid-template-columns: repeat(auto-fit, minmax(15rem, 1fr));
  gap: 1.5rem 2.5rem;
  padding: 0 var(--gutter) 3rem;
}

div::before { content: ""; display: block; height: 5px; border-radius: 1rem; background: var(--fill); }
h2 { margin: .7rem 0 .2rem; font-size: .95rem; }
p { margin: 0; color: var(--muted-foreground); }
