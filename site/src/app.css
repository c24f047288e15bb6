.console { max-width: 1680px; margin: 0 auto; padding: 0 16px 24px; --bar-height: 60px }

main {
  display: grid;
  grid-template: "picture side" auto "charts side" auto "accounts side" 1fr / minmax(0, 1fr) 350px;
  gap: 12px;
}

main > div, .urgent, .extras { display: grid; align-content: start; gap: 12px; min-width: 0 }
.urgent { outline: none }
.picture { grid-area: picture }
.side { grid-area: side }
.charts { grid-area: charts }
.accounts { grid-area: accounts }

/* In one column, the charts come between the two halves of the side. */
@media (max-width: 1100px) {
  main { grid-template: "picture" "urgent" "charts" "extras" "accounts" / minmax(0, 1fr) }
  main > .side { display: contents }
  .urgent, .extras { grid-template-columns: repeat(auto-fit, minmax(290px, 1fr)); align-items: start }
  .urgent { grid-area: urgent }
  .extras { grid-area: extras }
}

@media (max-width: 760px) {
  .console { padding: 0 10px 16px; --bar-height: 98px }
}
