// The first sunrise of the year, over Mount Fuji. The sun climbs as the jobs get done.

// `percent` goes from 0, when the sun is behind the mountain, to 100.
pub view Sunrise(percent: Int) {
  <svg class="sunrise" viewBox="0 0 300 130" aria-hidden="true">
    // The sky turns from blue, through pink, to gold.
    <rect width="300" height="130" fill="hsl({220 + percent * 180 / 100} 55% 87%)"/>
    <circle class="sun" cx="196" cy={sun_height(percent)} r="24"/>
    <path class="cloud" d="M24 40h52M44 52h50M228 78h50M246 90h38"/>
    <path class="mountain" d="M10 130C70 112 108 76 132 42h32c24 34 62 70 126 88z"/>
    <path
      class="snow"
      d="M132 42h32c5 7 11 15 18 22l-13-4-7 11-10-11-10 10-7-11-20 5c6-7 12-15 17-22z"
    />
  </svg>
}

fn sun_height(percent: Int) -> Int { 112 - percent * 78 / 100 }
