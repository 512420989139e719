// The double bass, drawn with its neck to the north and its middle square at the origin.

const outline = "M0-52C10-52 12-44 22-37 36-28 39-12 35 4 34 10 37 14 36 17 24 20 22 44 39 52 38 58 47 70 47 94 47 122 26 134 0 134-26 134-47 122-47 94-47 70-38 58-39 52-22 44-24 20-36 17-37 14-34 10-35 4-39-12-36-28-22-37-12-44-10-52 0-52z"

pub view Body() {
  <defs>
    <radialGradient id="varnish" cx="0.45" cy="0.6" r="0.65">
      <stop offset="0" stop-color="#f0a04b"/>
      <stop offset="0.6" stop-color="#c4661f"/>
      <stop offset="1" stop-color="#7d3411"/>
    </radialGradient>
  </defs>
  <path d="M0 130v17" stroke="#d5d9e6" stroke-width="4" stroke-linecap="round"/>
  <path d={outline} fill="url(#varnish)" stroke="#3a1707" stroke-width="4" stroke-linejoin="round"/>
  for flip in [1, -1] {
    <g transform="scale({flip} 1)" fill="#2a1005">
      <path d="M14 28c8-6 4 14 5 22s2 22 9 17" fill="none" stroke="#2a1005" stroke-width="3.5"/>
      <circle cx="13" cy="29" r="3"/>
      <circle cx="28" cy="66" r="3.5"/>
    </g>
  }
  <path d="M-10 78h20l-6 52h-8z" fill="#17131a"/>
  <rect x="-13" y="50" width="26" height="5" rx="2" fill="#f5dcab"/>
}

pub view Neck() {
  <path d="M-14-133h28M-14-123h28" stroke="#f3cf6b" stroke-width="5" stroke-linecap="round"/>
  <rect
    x="-7"
    y="-140"
    width="14"
    height="30"
    rx="4"
    fill="#a8521a"
    stroke="#3a1707"
    stroke-width="2"
  />
  <circle cy="-141" r="9" fill="#d9832f" stroke="#3a1707" stroke-width="2.5"/>
  <path d="M0-141a2 2 0 1 1 3 2 5 5 0 1 1 0-7" fill="none" stroke="#3a1707" stroke-width="1.5"/>
  <path d="M-7-114h14l4 132h-22z" fill="#17131a" stroke="#b8692a" stroke-width="1.5"/>
  <path
    d="M-4-116-8 52l2 30M-1.4-116-2.7 52l.7 30M1.4-116 2.7 52l-.7 30M4-116 8 52l-2 30"
    fill="none"
    stroke="#e9e4d4"
    stroke-width="0.9"
  />
}

// The bass's shape. It's the ghost that shows where the bass would go, and it lies unseen over the
// bass in play, to take the presses on it.
pub view Silhouette(...g) {
  <g ...>
    <path d={outline}/>
    <path d="M-7-50v-84a10 10 0 1 1 14 0v84"/>
  </g>
}
