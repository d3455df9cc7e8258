.masthead { padding: 0 var(--gutter); background: var(--night); color: var(--foreground); }

.top-bar {
  display: flex;
  flex-wrap: wrap;
  align-items: center;
  gap: .5rem 1rem;
  padding: .7rem 0;
  border-bottom: 1px solid #ffffff1f;
}

h1 { display: flex; align-items: center; gap: .6rem; margin: 0; font-size: 1.05rem; }
.top-bar p { margin: 0 auto 0 0; font-size: .85rem; }

.roundel {
  display: grid;
  place-items: center;
  width: 2rem;
  height: 2rem;
  border-radius: 50%;
  background: var(--borrowed);
  color: var(--night);
}

.hero { display: grid; grid-template-columns: 1fr 1fr; gap: 1.5rem 3rem; padding: 1.1rem 0; }

main { display: grid; grid-template-columns: minmax(0, 1fr); gap: .75rem; padding: .75rem var(--gutter) 3rem; }
#unusable { overflow-wrap: anywhere; }

@media (max-width: 60rem) {
  .hero { grid-template-columns: minmax(0, 1fr); }
}
