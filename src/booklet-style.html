<style>
/* A sheet is 7 inches wide and has 10 inches of height, which both Letter and A4 have room for. */
@page { margin: 0.5in; }
html { -webkit-text-size-adjust: 100%; text-size-adjust: 100%; }
body { margin: 0; color: #2b2622; font: 11pt/15pt Charter, Cambria, "Times New Roman", serif; }
section { width: 7in; margin: 0 auto; overflow-wrap: anywhere; }
section + section { break-before: page; page-break-before: always; }
svg { display: block; flex: none; }
p { margin: 0 0 9pt; }
ul, ol { margin: 0; padding: 0; list-style: none; }
h2 {
  margin: 0 0 8pt; padding-bottom: 3pt; border-bottom: 3pt double #9a4426;
  font-size: 22pt; line-height: 26pt; font-weight: normal;
}
h3 {
  margin: 0; padding-top: 6pt; color: #9a4426; font-size: 12pt; line-height: 16pt;
  break-after: avoid;
}
pre {
  margin: 0 0 14pt; padding: 6pt 12pt; border-left: 3pt solid #ddd3c4; white-space: pre-wrap;
  font: 10pt/14pt Menlo, Consolas, monospace; font-variant-ligatures: none;
}
.aside { color: #655b52; font-size: 10pt; font-style: italic; }

/* A row has a swatch, a name that takes the spare width and may wrap, and then numbers. */
table { width: 100%; margin: 0 0 14pt; border-collapse: collapse; }
tr { break-inside: avoid; page-break-inside: avoid; }
th, td { padding: 3pt 0 3pt 18pt; text-align: right; white-space: nowrap; }
th { border-bottom: 1pt solid #2b2622; color: #9a4426; font-size: 10pt; }
td { height: 26pt; border-bottom: 0.5pt solid #ddd3c4; }
th:first-child, td:first-child { padding-left: 0; text-align: left; }
td:nth-child(2) { width: 100%; padding-left: 9pt; text-align: left; white-space: normal; }
.shopping td { font-size: 13pt; line-height: 17pt; }
.shopping td:last-child::after {
  content: ""; display: inline-block; width: 9pt; height: 9pt; margin-left: 12pt;
  border: 0.75pt solid #655b52;
}

.steps { display: flex; justify-content: space-between; margin: 6pt 0 9pt; break-inside: avoid; }
.steps li { width: 150pt; font-size: 10pt; line-height: 13pt; }

/* A section has 720pt: 40 for its title, 401 for its pieces, 44 for two headings, and 200 for its
   lists. section_sheet.stet relies on the lists' columns and heights. */
h2 small { float: right; font-size: 12pt; font-style: italic; }
.layout { display: flex; justify-content: space-between; align-items: flex-start; }
.layout svg + svg { margin-top: 23pt; }
.names { display: grid; grid-template-columns: repeat(3, 1fr); font-size: 10pt; line-height: 13pt; }
.names li { display: flex; align-items: center; min-height: 28pt; }
.names span { padding: 0 6pt; }
.letters {
  display: grid; grid-template-columns: repeat(10, 1fr); font-size: 9pt; line-height: 12pt;
  white-space: nowrap;
}

.cover { text-align: center; }
.cover svg { margin: 6pt auto 12pt; }
.series { margin: 12pt 0; color: #9a4426; letter-spacing: 2pt; text-transform: uppercase; }
h1 { margin: 0 0 8pt; font-size: 36pt; line-height: 40pt; font-weight: normal; }
h1.long { font-size: 18pt; line-height: 22pt; }
.size { font-size: 16pt; line-height: 20pt; font-style: italic; }
.facts {
  display: flex; justify-content: space-around; padding: 8pt 0;
  border-top: 3pt double #9a4426; border-bottom: 3pt double #9a4426;
}

@media screen {
  html { background: #e9e3d8; }
  section {
    min-height: 10in; margin: 24px auto; padding: 0.5in 0.75in;
    background: white; box-shadow: 0 2px 12px #0003;
  }
}
</style>
