// The light through the day, which lasts five minutes and begins in the afternoon.
import math { tau }
import shading { Rgb, Vec3, direction, fract, rgb, smoothstep }

const day_seconds: F32 = 300

// `toward` points from the water at the sun, or at night at the moon. `night` runs from 0 to 1.
pub data Daylight { toward: Vec3, direct: Rgb, sky: Rgb, night: F32 }

// `share` is how far through the day each of these comes.
data Hour { share: F32, direct: Rgb, sky: Rgb, night: F32 }

const hours: List<Hour> = [
  Hour { share: 0, direct: rgb(1.6, 1.4, 1), sky: rgb(0.2, 0.38, 0.48), night: 0 },
  Hour { share: 0.24, direct: rgb(1.8, 1.2, 0.6), sky: rgb(0.26, 0.34, 0.42), night: 0 },
  Hour { share: 0.37, direct: rgb(1.7, 0.55, 0.22), sky: rgb(0.34, 0.24, 0.4), night: 0.15 },
  Hour { share: 0.48, direct: rgb(0.14, 0.24, 0.5), sky: rgb(0.04, 0.08, 0.24), night: 1 },
  Hour { share: 0.66, direct: rgb(0.14, 0.24, 0.5), sky: rgb(0.04, 0.08, 0.24), night: 1 },
  Hour { share: 0.78, direct: rgb(1, 0.58, 0.5), sky: rgb(0.28, 0.28, 0.52), night: 0.1 },
  Hour { share: 0.9, direct: rgb(1.4, 1.35, 1.1), sky: rgb(0.2, 0.4, 0.55), night: 0 },
  Hour { share: 1, direct: rgb(1.6, 1.4, 1), sky: rgb(0.2, 0.38, 0.48), night: 0 },
]

pub fn Daylight.at(seconds: F32) -> Daylight {
  share = fract(seconds / day_seconds)
  next = hours.find_where(hour => hour.share > share) else panic("the last hour ends the day")
  (from, to) = (hours[next - 1], hours[next])
  progress = smoothstep(from.share, to.share, share)
  Daylight {
    toward: Vec3.of(direction(share * tau - 0.8), 1).normalize_or_zero(),
    direct: from.direct.mix(to.direct, progress),
    sky: from.sky.mix(to.sky, progress),
    night: shading.mix(from.night, to.night, progress),
  }
}
