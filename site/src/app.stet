import ./views/sheets { Sheets }

view Page() {
  <main><Sheets/></main>
}
