<style>
  @page { size: A4; margin: 18mm; }
  body { font: 10.5pt Georgia, serif; color: #2b2418; max-width: 174mm; margin: auto; padding: 4mm; print-color-adjust: exact; }
  header { text-align: center; border-bottom: 2px solid #b8923a; }
  h1 { font-size: 20pt; font-weight: normal; margin-bottom: 0; overflow-wrap: anywhere; }
  figure { margin: 6mm 0; break-inside: avoid; }
  svg { display: block; width: 100%; height: 75mm; }
  figcaption { text-align: center; font-size: 8.5pt; font-style: italic; }
  table { width: 100%; border-collapse: collapse; font-family: sans-serif; font-size: 9.5pt; }
  tr { break-inside: avoid; }
  th, td { border-bottom: 1px solid #e4dcc6; padding: 2.5pt 6pt; vertical-align: top; }
  th { background: #f7f0dc; }
  tr:nth-last-child(3) td { border-top: 2px solid #b8923a; }
  tr:last-child td { background: #f7f0dc; font-size: 12pt; font-weight: bold; }
  .words { text-align: left; overflow-wrap: anywhere; }
  .number { text-align: right; white-space: nowrap; }
</style>
