<style>
  body { margin: 1.5rem; background: #0d1720; color: #e6eef4; font: 18px/1.4 system-ui, sans-serif; }
  h1, h2, p { margin: 0 0 0.4rem; }
  .cards { display: grid; gap: 1rem; grid-template-columns: repeat(auto-fill, minmax(20rem, 1fr)); margin-top: 1rem; }
  article { padding: 1rem; border-radius: 0.5rem; border-top: 0.5rem solid #f2b93b; background: #182733; }
  article.ok { border-color: #46b98a; }
  article.warning { border-color: #ff5c57; background: #3a1b1f; }
  .headline { font-size: 1.25rem; font-weight: bold; }
  .detail { color: #b4c4d0; font-size: 0.9rem; }
  .trouble { padding: 1rem; border-radius: 0.5rem; background: #f2b93b; color: #000; font-weight: bold; }
  svg { display: block; width: 100%; margin: 0.5rem 0; }
  rect { fill: #4d9fd6; }
  rect.low { fill: #ff5c57; }
  line { stroke: #fff; stroke-dasharray: 4 3; }
  text { fill: #b4c4d0; font-size: 12px; }
  label, input, button { display: block; margin-bottom: 0.6rem; font: inherit; }
</style>
