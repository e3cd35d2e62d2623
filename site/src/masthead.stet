// The title, under an engraving of a ship that carries the plan's boxes.

pub view Masthead(boxes: Int, ...header) {
  <header ...>
    <Ship boxes={boxes}/>
    <h1>"When the Free Days End"</h1>
    <p>"A forwarder’s almanac of what containers cost by staying too long, in port or out of it"</p>
  </header>
}

const boxes_in_a_tier = 8

table cargo_class(pick: Int) -> Literal {
  0 or 3 => "demurrage second"
  1 or 4 => "detention second"
  else   => "storage"
}

view Ship(boxes: Int) {
  <svg viewBox="0 0 260 72" aria-hidden="true">
    <g class="sky">
      for line in 0..9 {
        inset = (line - 5) * (line - 5) * 2 + line % 2 * 7
        <path d="M{inset} {20 + line * 4}H{260 - inset}"/>
      }
    </g>
    <path
      class="line"
      d="M46 16c-3-8-9-2-13-7s-10 0-15-4M43 16c-6-3-10 1-16-2M205 44V20l19 22M201 26h8"
    />
    <path class="line" d="M226 12q3-3 5 1q2-4 5-1M240 20q2-2 4 1q2-3 4-1"/>
    <path class="hull" d="M43 31l-1-12h8l1 12z"/>
    <path class="house" d="M38 47V31h16V22h15v25zM52 22h19M61 22V11m-3 4h6"/>
    <path class="windows" d="M57 26h10M41 35h26M41 41h26"/>
    for box in 0..boxes {
      <rect
        class="inked {cargo_class(box % 5)}"
        x={73 + box % boxes_in_a_tier * 15}
        y={40 - box / boxes_in_a_tier * 8}
        width="14"
        height="7"
      />
    }
    <path class="hull" d="M30 47h165l5-5h27l-14 19H39q-8-4-9-14z"/>
    <path class="strake" d="M34 51h183"/>
    for swell in 0..3 {
      <path
        class="line"
        d="M{swell * 25} {61 + swell * 4}{"q2.5 -2 5 0t5 0".repeat(26 - swell * 5)}"
      />
    }
  </svg>
}
