// The country around the plot. Its colors follow the season, by the classes in scenery.css.
import ../rules/calendar { Season }
import ./camera

pub view Backdrop(season: Season) {
  <defs>
    <linearGradient id="sky" x2="0" y2="1">
      <stop class="zenith {season.name}" offset="0"/>
      <stop offset="1" stop-color="#fdf3d6"/>
    </linearGradient>
  </defs>
  <g class="scenery {season.name}">
    <rect width={camera.width} height="170" fill="url(#sky)"/>
    <circle class="sun" cx="700" cy="40" r="24"/>
    <path class="volcanoes" d="M40 120L170 44L190 40L212 47L290 92L352 58L368 55L386 62L500 120Z"/>
    <g class="clouds">
      <Cloud x={110} y={34}/>
      <Cloud x={520} y={46}/>
      <Cloud x={740} y={38}/>
      <Cloud x={1060} y={28}/>
    </g>
    <path class="far" d="M0 104Q90 72 200 102T420 96T650 92T880 78T1200 84V200H0Z"/>
    <path class="near" d="M0 122Q130 92 270 126Q400 138 520 108T800 118T1200 104V200H0Z"/>
    <path
      class="terraces"
      d="M20 124Q130 104 220 126M50 132Q130 118 190 133M490 121Q590 96 700 118M470 131Q590 108 730 129"
    />
    <path class="grass" d="M0 158Q300 128 640 138T1200 128V{camera.height}H0Z"/>
    <Eucalyptus x={930} y={146} scale={0.8}/>
    <Eucalyptus x={1150} y={146} scale={1.1}/>
    <Eucalyptus x={1178} y={152} scale={0.8}/>
    <Eucalyptus x={22} y={170} scale={0.9}/>
    <House/>
    <path class="road" d="M0 668Q300 656 600 664T1200 658V694Q900 700 600 696T0 700Z"/>
    <path
      class="hedge"
      d="M42 186V612Q42 631 64 631H1136Q1158 631 1158 612V186Q1158 162 1136 162H64Q42 162 42 186"
    />
  </g>
}

view Cloud(x: Int, y: Int) {
  <path
    transform="translate({x} {y})"
    d="M-46 10A13 13 0 0 1-30-6A20 20 0 0 1 6-12A16 16 0 0 1 32-4A10 10 0 0 1 44 10Z"
  />
}

view Eucalyptus(x: Int, y: Int, scale: F64) {
  <g class="tree" transform="translate({x} {y}) scale({scale})">
    <path d="M0 0V-52M0-26L-9-42M0-34L9-52"/>
    <ellipse cx="-9" cy="-48" rx="12" ry="14"/>
    <ellipse cx="10" cy="-58" rx="12" ry="15"/>
    <ellipse cx="-1" cy="-72" rx="11" ry="15"/>
  </g>
}

// The band on its wall is an imigongo pattern.
view House() {
  <g transform="translate(990 148)">
    <path fill="#efd5a5" d="M0 0V-38H112V0Z"/>
    <path fill="#3a2418" d="M0 0V-10H112V0Z"/>
    <path fill="none" stroke="#fbf3df" stroke-width="2" d="M0-2{"l7-6l7 6".repeat(8)}"/>
    <path fill="#b5532f" d="M-10-36L16-64H96L122-36Z"/>
    <path stroke="#8d3b20" d="M-3-43H115M4-50H108M10-57H102"/>
    <path fill="#2c7391" d="M47 0V-29H65V0ZM16-17V-29H31V-17ZM81-17V-29H96V-17Z"/>
  </g>
}

pub view Rain(season: Season) {
  if season.rain > 100 {
    <defs>
      <pattern id="drops" width="120" height="140" patternUnits="userSpaceOnUse">
        <path class="drop" d="M20 10l-3 14M84 42l-3 14M50 84l-3 14M108 112l-3 14"/>
      </pattern>
    </defs>
    <rect class="rain" width={camera.width} height={camera.height} fill="url(#drops)"/>
  }
}
