<style>
  @page { margin: 0 }
  body { margin: 0 }
  svg { display: block }

  /* A browser rounds the paper's size, and a picture that's a hair over would be shrunk, or spill
     onto a second sheet. So each is cut off in its margin. */
  @media print {
    .page { overflow: hidden; break-inside: avoid }
    .page + .page { break-before: page }
    svg { margin-bottom: -5mm }
  }

  @media screen {
    body { background: #dddddd }
    svg { margin: 5mm auto }
  }
</style>
