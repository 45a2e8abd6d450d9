<style>
  @page { margin: 0.8in; }
  body { font: 11pt/1.35 Georgia, serif; color: #111; max-width: 6.9in; margin: 2em auto; }
  @media print { body { margin: 0; } }
  header { border-bottom: 2px solid #111; margin-bottom: 1.2em; }
  header p { margin: 0; font: 10pt sans-serif; letter-spacing: 0.08em; text-transform: uppercase; }
  h1 { font-size: 17pt; margin: 0.2em 0 0.3em; }
  h2 { font: bold 11pt sans-serif; margin: 1.3em 0 0.4em; border-bottom: 1px solid #999; break-after: avoid; }
  .point { display: flex; margin: 0.6em 0 0; break-inside: avoid; }
  .point.bullet { margin: 0.1em 0; }
  .marker { flex: none; width: 2em; }
  .detail { font: 9.5pt/1.35 sans-serif; color: #444; }
  .box { display: inline-block; width: 0.75em; height: 0.75em; border: 1px solid #111; margin-right: 0.4em; }
  .answer { margin: 0.3em 0 1em 2em; break-before: avoid; }
  .answer .box ~ .box { margin-left: 2em; }
  .answer.line { height: 2em; border-bottom: 1px solid #777; }
</style>
