.lead { font-size: 1.15rem }
.cars { display: grid; grid-template-columns: repeat(auto-fill, minmax(min(100%, 26rem), 1fr)); gap: 1rem; align-items: start }

/* A car's moves hang from a line, like the stops on a route. */
.moves { margin: 0; padding: 0; list-style: none }
.moves li { position: relative; display: grid; justify-items: start; gap: 0.1rem; margin: 0; padding: 0 0 1.1rem 2.1rem }
.moves li:last-child { padding-bottom: 0 }
.moves li::before {
  content: "P" / ""; position: absolute; inset: 0 auto auto 0; z-index: 1; width: 1.4rem; border-radius: 5px;
  background: #1d5fc2; color: #fff; font-size: 0.85rem; font-weight: 700; line-height: 1.4rem; text-align: center;
  print-color-adjust: exact;
}
.moves li.home::before { content: "⌂" / ""; border-radius: 50%; background: #15803d }
.moves li:not(:last-child)::after { content: ""; position: absolute; inset: 0 auto 0 calc(0.7rem - 1px); width: 2px; background: var(--border) }
.moves strong { font-size: 1.05rem; text-wrap: balance }
