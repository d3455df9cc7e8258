input { display: inline-block; width: 4.5rem; text-align: right; }
h2, p { margin: 0; }
#year :global(th) { white-space: normal; }
.season, #season-notes { display: grid; gap: .4rem; }

@media (max-width: 24rem) {
  .segmented button { padding-inline: .4rem; font-size: .8rem; }
}
