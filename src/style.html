<style>
  body { font-family: system-ui, sans-serif; margin: 2em; }
  section { display: flex; flex-wrap: wrap; align-items: flex-start; gap: 1.5em; }
  img { width: min(100%, 800px); image-rendering: pixelated; }
  td, th { padding: 0.15em 0.6em; text-align: left; font-variant-numeric: tabular-nums; }
  td + td, th + th { text-align: right; }
</style>
