<style>
/* A sheet is 7 inches wide and has 10 inches of height, which both Letter and A4 have room for. */
@page { margin: 0.5in; }
html { -webkit-text-size-adjust: 100%; text-size-adjust: 100%; }
body { margin: 0; color: #2b2622; font: 11pt/15pt Georgia, "Times New Roman", serif; }
section { width: 7in; margin: 0 auto; overflow-wrap: anywhere; }
section + section { break-before: page; page-break-before: always; }
svg { display: block; flex: none; }
p { margin: 0 0 9pt; }
ul, ol { margin: 0; padding: 0; list-style: none; }
h2 {
  margin: 0 0 8pt; padding-bottom: 3pt; border-bottom: 3pt double #9a4426;
  font-size: 22pt; line-height: 26pt; font-weight: normal;
}
pre {
  margin: 0 0 14pt; padding: 6pt 12pt; border-left: 3pt solid #ddd3c4; white-space: pre-wrap;
  font: 10pt/14pt Menlo, Consolas, monospace; font-variant-ligatures: none;
}
.aside { color: #655b52; font-size: 10pt; font-style: italic; }

.cover { text-align: center; }
.cover svg { margin: 6pt auto 12pt; }
.series { margin: 12pt 0; color: #9a4426; letter-spacing: 2pt; text-transform: uppercase; }
h1 { margin: 0 0 8pt; font-size: 36pt; line-height: 40pt; font-weight: normal; }
h1.long { font-size: 18pt; line-height: 22pt; }
.size { font-size: 16pt; line-height: 20pt; font-style: italic; }
.facts {
  display: flex; justify-content: space-around; padding: 8pt 0;
  border-top: 3pt double #9a4426; border-bottom: 3pt double #9a4426;
}

@media screen {
  html { background: #e9e3d8; }
  section {
    min-height: 10in; margin: 24px auto; padding: 0.5in 0.75in;
    background: white; box-shadow: 0 2px 12px #0003;
  }
}
</style>
