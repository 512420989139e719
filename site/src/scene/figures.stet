// The passengers, their bags and the driver, each about 70 units across and centered on the origin.
// Their colors come from the `who-` classes in style.css.
import ../rules/cab { Cab }
import ../rules/cast { Who }
import ../rules/grid { Cell }

pub view Figure(who: Who, is_worried: Bool = false) {
  <g class="figure who-{who.name}">
    if who.is_bag {
      <Bag who={who}/>
    } else {
      <Shoulders/>
      <BackHair who={who}/>
      <Face is_worried={is_worried}/>
      <Trimmings who={who}/>
    }
  </g>
}

// A figure by itself, for use among text.
pub view Portrait(who: Who) {
  <svg class="portrait" viewBox="-38 -42 76 76" aria-hidden="true"><Figure who={who}/></svg>
}

pub view Driver() {
  <g class="figure who-driver">
    <rect x="-50" y="-45" width="84" height="90" rx="14" fill="#39323f"/>
    <rect x="-50" y="-47" width="15" height="94" rx="6" fill="#5c5466"/>
    <ellipse cx="35" rx="9" ry="28" fill="none" stroke="#b9bfd1" stroke-width="5"/>
    <path
      d="M-10-24 32-19M-10 24 32 19"
      stroke="var(--coat)"
      stroke-width="12"
      stroke-linecap="round"
    />
    <path d="M33-19h1M33 19h1" stroke="var(--skin)" stroke-width="12" stroke-linecap="round"/>
    <rect class="coat" x="-31" y="-33" width="34" height="66" rx="16"/>
    <path class="ink" d="M-2-17c26 2 26 32 0 34z"/>
    <circle cx="-9" r="21" fill="#f6c231" stroke="#1b1420" stroke-width="2"/>
    <circle cx="-9" r="16" fill="none" stroke="#1b1420" stroke-width="4" stroke-dasharray="5 5.05"/>
  </g>
}

// The fourth of the quartet, for whom there's never a seat.
pub view Bassist() {
  <g class="figure who-bassist">
    <path
      d="M-46-8h-34M-44 8h-48M-46 24h-28"
      stroke="#f7efdc"
      stroke-width="4"
      stroke-linecap="round"
    />
    <Shoulders/>
    <Face is_worried={true}/>
    <path class="hair" d="M-21-12q-12-14-2-14-4-10 10-7 22-8 34 19-20-12-42 2z"/>
  </g>
}

view Shoulders() {
  <path class="coat" d="M-32 30c0-19 12-26 32-26s32 7 32 26q-32 7-64 0z"/>
  <path d="M-8 9 0 25 8 9z" fill="#f7efdc"/>
}

view Face(is_worried: Bool) {
  <circle class="skin" cy="-9" r="20"/>
  <g class="eyes">
    <circle class="ink" cx="-7.5" cy="-8" r="2.6"/>
    <circle class="ink" cx="7.5" cy="-8" r="2.6"/>
  </g>
  if is_worried {
    <ellipse class="ink" cy="3" rx="4" ry="5"/>
  } else {
    <path class="line" d="M-6 1q6 6 12 0"/>
  }
}

view BackHair(who: Who) {
  match who {
    :cleo => <circle class="hair" cy="-14" r="27"/>
    :hazel => <path class="hair" d="M-25 9v-20a25 24 0 0 1 50 0v20z"/>
    :dot => <ellipse class="hair" cy="-22" rx="22" ry="20"/>
    :nana => <circle class="hair" cy="-33" r="9"/>
    else => {}
  }
}

view Trimmings(who: Who) {
  match who {
    :cleo => {
      <path class="coat" d="M-21-15q21-16 42 0l-3-9q-18-14-36 0z"/>
      <path d="M-21 2v1M21 2v1" stroke="#f6c231" stroke-width="8" stroke-linecap="round"/>
    }
    :otis => {
      <path class="coat" d="M-17-21v-14q17-6 34 0v14z"/>
      <rect class="ink" x="-27" y="-24" width="54" height="7" rx="3.5"/>
      <path class="ink" d="M-17-13h34v4q-1 7-8 7t-7-7h-4q0 7-7 7t-8-7z"/>
    }
    :hazel => {
      <path class="hair" d="M-21-14a21 18 0 0 1 42 0q-21-7-42 0z"/>
      <ellipse class="coat" cx="-4" cy="-30" rx="21" ry="8" transform="rotate(-10)"/>
    }
    :dot => {
      <path class="hair" d="M-21-10q0-22 26-20 16 4 16 20-6-12-14-12-12 9-28 12z"/>
      <circle cx="19" cy="-25" r="8" fill="#fff"/>
      <circle cx="19" cy="-25" r="3" fill="#f6c231"/>
    }
    :morty => {
      <path class="hair" d="M-19-20q-8 8-2 17l4-6zM19-20q8 8 2 17l-4-6z"/>
      <path class="hair" d="M-12 2q4-8 12-5 8-3 12 5-7 1-12-2-5 3-12 2z"/>
      <path class="line" d="M-8-28q6-6 14-4M-4-25q6-5 13-3"/>
    }
    :nana => {
      <path class="hair" d="M-21-10a21 21 0 0 1 42 0q-12-3-21-12-9 9-21 12z"/>
      <path class="line" d="M-2-8a6 6 0 1 0 0 .1M14-8a6 6 0 1 0 0 .1M-2-8h4"/>
    }
    :percy => {
      <path class="hair" d="M-21-11q-3-24 20-22 26-6 22 22-4-12-10-12-18 6-28 3z"/>
      <path class="line" d="M14-8a6.5 6.5 0 1 0 0 .1q5 10 2 22M-12-14l8 2"/>
    }
    else => {
      <path class="coat" d="M-20-16a20 17 0 0 1 40 0z"/>
      <path d="M-13-39h26" stroke="#f6c231" stroke-width="5" stroke-linecap="round"/>
      <path class="line" d="M0-40v7"/>
    }
  }
}

view Bag(who: Who) {
  match who {
    :snare => {
      <circle class="coat" cy="-3" r="29"/>
      <circle cy="-3" r="22" fill="#f7efdc" stroke="#9aa2b8" stroke-width="3"/>
      <path d="M-25 18 15-20M25 18-15-20" stroke="#a8642a" stroke-width="4" stroke-linecap="round"/>
    }
    :horn => {
      <path class="coat" d="M-30-24q0-6 8-6h8l14 22 8-12q22-2 24 16 0 28-26 28-14 0-20-14z"/>
      <path
        d="M-19-21-5 8q6 10 16 5 8-4 9-18"
        fill="none"
        stroke="#f6c231"
        stroke-width="6"
        stroke-linecap="round"
      />
    }
    :charts => {
      <path
        d="M-10-20v-9h20v9"
        fill="none"
        stroke="#e8d3ae"
        stroke-width="4"
        stroke-linejoin="round"
      />
      <rect class="coat" x="-30" y="-21" width="60" height="44" rx="6"/>
      <path d="M-5 10v-20l16-3v20" fill="none" stroke="#f7efdc" stroke-width="3"/>
      <path d="M-8 10h-1M8 7h-1" stroke="#f7efdc" stroke-width="8" stroke-linecap="round"/>
    }
    :cake => {
      <circle cy="-3" r="30" fill="#f7efdc"/>
      <circle class="coat" cy="-3" r="24"/>
      <circle
        cy="-3"
        r="17"
        fill="none"
        stroke="#fff"
        stroke-width="7"
        stroke-linecap="round"
        stroke-dasharray="0 10.68"
      />
      <circle cy="-3" r="6" fill="#d2263f"/>
    }
    else => {
      <rect class="coat" x="-30" y="-28" width="60" height="52" rx="12"/>
      <rect class="ink" x="-23" y="-21" width="46" height="38" rx="8"/>
      <path d="M-16-17-7-9h14l9-8 1 20q-3 13-17 13t-17-13z" fill="#f0963c"/>
      <path class="line" d="M-8-1v3M8-1v3M-4 8q2 3 4-1 2 4 4 1"/>
    }
  }
}

// The letter of a seat. The driver's has none, so it gets a steering wheel.
pub view SeatMark(cab: Cab, cell: Cell) {
  if cab.seat_at(cell) is some(seat) {
    <text class="mark">"{seat.letter}"</text>
  } else {
    <circle class="line" r="6.5"/>
    <path class="line" d="M-6-1h12M0 0v6"/>
  }
}
