import ./study/study { Study }

view Page() {
  <div class="page">
    <header class="masthead"><h1>"What Brings the Gulls"</h1></header>
    <main><Study/></main>
  </div>
}
