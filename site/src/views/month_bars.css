figure { display: grid; grid-template-columns: minmax(0, 1fr); gap: .5rem; margin: 0; }
figcaption, figcaption small { display: flex; flex-wrap: wrap; align-items: baseline; gap: .2rem 1rem; margin: 0; }
.key::before { content: ""; display: inline-block; width: .7rem; height: .7rem; margin-right: .4rem; border-radius: 2px; background: var(--fill); }

.bars { display: flex; gap: clamp(2px, .8vw - 1px, .6rem); overflow-x: auto; }
.month { flex: 1; max-width: 8rem; outline-offset: -2px; text-align: center; }
.month small { display: block; font-size: clamp(.6rem, 2.5vw, .8rem); line-height: 1.2; }

.bar {
  display: flex;
  flex-direction: column-reverse;
  height: 7rem;
  margin-bottom: .3rem;
  border-bottom: 1px solid var(--muted-foreground);
}

.bar span { background: var(--fill); transition: height var(--pace); }
