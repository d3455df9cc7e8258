input { display: inline-block; width: 4.5rem; text-align: right; }
h2, p { margin: 0; }
