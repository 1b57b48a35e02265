<style>
  text { font: 13px "Helvetica Neue", Helvetica, Arial, sans-serif; fill: #27303a }
  .before { color: #c2570c }
  .after { color: #1769aa }
  .title { font-size: 24px; font-weight: bold }
  .quiet { fill: #606b77 }
  .middle { text-anchor: middle }
  .end { text-anchor: end }
  .grid { stroke: #27303a; stroke-opacity: 0.1 }
  .day, .key { fill: currentColor }
  .day { fill-opacity: 0.4 }
  .fit, .halo { fill: none; stroke-linejoin: round; stroke-linecap: round }
  .fit { stroke: currentColor; stroke-width: 2.5 }
  .halo { stroke: white; stroke-width: 5; stroke-opacity: 0.8 }
  .leader { stroke: currentColor; stroke-dasharray: 3 3 }
  .bend { fill: white; stroke: currentColor; stroke-width: 2 }
  .ring { fill: none; stroke: currentColor; stroke-width: 1.2 }
  .label { fill: currentColor; font-weight: bold }
  .blank { fill: white }
  .heading { font-size: 16px; font-weight: bold }
  .subtitle { font-size: 15px }
  .strong { font-weight: bold }
  .unshared { fill: #e9ecef }
  .gap { fill: #f7d046; fill-opacity: 0.55 }
</style>
