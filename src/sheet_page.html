<style>
  @page { size: A4; margin: 14mm; }
  body { font: 10pt sans-serif; max-width: 182mm; margin: auto; print-color-adjust: exact; }
  h1 { font-size: 16pt; }
  h2 { font-size: 12pt; margin-top: 1.5em; break-after: avoid; }
  ul { color: #a00; font-weight: bold; }
  svg { display: block; width: 100%; max-height: 200mm; break-inside: avoid; }
  table { border-collapse: collapse; }
  th, td { border-bottom: 1px solid #bbb; padding: 2pt 7pt; vertical-align: top; }
  .words { text-align: left; }
  .number { text-align: right; }
</style>
