// Sorts each point into bands, by each theory's margin and by the gap between the theories.
import ./grid { band_shade, blank }
import ./stress { batch_size, larger, smaller }
import ./yielding { Finding, Findings, Load, Theory }

// A point's bands have a byte for each theory's margin, in the theories' order, and then this one.
pub const gap_byte = Theory.all.size

const first_gap_bit: u64 = 1 << (8 * gap_byte)
const margin_bits: u64 = first_gap_bit - 1

// A cell shows the last of these that any of its points has.
pub type MarginBand = ample | wide | fair | thin | unknown | over | well_over | far_over

// This is what `band_shade` makes of the band's bit.
pub fn MarginBand.shade(self) -> u8 { u8(Int(self) + 1) }

// The band of a point that's known, as the legend in panels.stet words it.
spec fn band_of(yield_load: F64, load: Load) -> MarginBand {
  margin = yield_load / load - 1.0
  if load < yield_load {
    if margin > 1.0 {
      :ample
    } else if margin > 0.5 {
      :wide
    } else if margin > 0.15 {
      :fair
    } else {
      :thin
    }
  } else {
    if margin >= -0.1 { :over } else if margin >= -0.25 { :well_over } else { :far_over }
  }
}

// A point's shade on the map of one theory's margins.
pub spec fn margin_shade(finding: Finding, theory: Theory, load: Load) -> Int {
  claim 1 <= result <= MarginBand.all.size
  claim (result < MarginBand.unknown.shade()) == (finding.status(theory, load) is :safe)
  claim (result > MarginBand.unknown.shade()) == (finding.status(theory, load) is :failed)

  known = finding.capacity else return MarginBand.unknown.shade()
  band_of(known.yield_load(theory), load).shade()
}

// So a cell's highest shade is that of its least margin.
pub proof fn less_margin_is_worse(sooner: F64, later: F64, load: Load) {
  require sooner <= later

  claim Int(band_of(sooner, load)) >= Int(band_of(later, load))

  prove sooner / load <= later / load
}

// Returns a word with one bit set, whose place is that of the band, counting from `first`.
inline fn margin_bit(is_known: Bool, yield_load: F64, load: Load, first: u64) -> u64 {
  require first == 1 or first == 1 << 8 or first == 1 << 16

  claim (result < first << Int(MarginBand.unknown)) == (is_known and load < yield_load)
  claim (result > first << Int(MarginBand.unknown)) == (is_known and not (load < yield_load))
  claim result
    == first << Int(if is_known { band_of(yield_load, load) } else { MarginBand.unknown })

  margin = yielding.margin(yield_load, load)
  var if_safe = first <<% Int(MarginBand.thin), if_failed = first <<% Int(MarginBand.far_over)
  if_safe = if margin > 0.15 { first <<% Int(MarginBand.fair) } else { if_safe }
  if_safe = if margin > 0.5 { first <<% Int(MarginBand.wide) } else { if_safe }
  if_safe = if margin > 1.0 { first <<% Int(MarginBand.ample) } else { if_safe }
  if_failed = if margin >= -0.25 { first <<% Int(MarginBand.well_over) } else { if_failed }
  if_failed = if margin >= -0.1 { first <<% Int(MarginBand.over) } else { if_failed }
  if_known = if load < yield_load { if_safe } else { if_failed }
  if is_known { if_known } else { first <<% Int(MarginBand.unknown) }
}

// How far apart the theories' highest and lowest loads are.
pub type GapBand = tiny | small | medium | large | huge | unknown

pub fn GapBand.shade(self) -> u8 { u8(Int(self) + 1) }

inline fn gap_bit(is_known: Bool, a: F64, b: F64, c: F64) -> u64 {
  claim result & margin_bits == 0
  claim band_shade(u32.wrap(result), gap_byte) > blank
  claim (band_shade(u32.wrap(result), gap_byte) >= GapBand.unknown.shade()) == not is_known

  (low, high) = (smaller(a, smaller(b, c)), larger(a, larger(b, c)))
  var bit = first_gap_bit <<% Int(GapBand.huge)
  bit = if high <= 1.5 * low { first_gap_bit <<% Int(GapBand.large) } else { bit }
  bit = if high <= 1.2 * low { first_gap_bit <<% Int(GapBand.medium) } else { bit }
  bit = if high <= 1.1 * low { first_gap_bit <<% Int(GapBand.small) } else { bit }
  bit = if high <= 1.02 * low { first_gap_bit <<% Int(GapBand.tiny) } else { bit }
  if is_known { bit } else { first_gap_bit <<% Int(GapBand.unknown) }
}

// Gives each lane a byte for each theory's margin and one for the gap, with a bit for its band.
pub simd fn find_bands(findings: Findings, load: Load, edit bands: [u32; batch_size]) {
  proved require findings.has_loads()
  claim every k, finding in findings.list() {
    every theory: Theory {
      band_shade(bands[k], Int(theory)) == margin_shade(finding, theory, load)
    }
  }

  // On the map of gaps, an unknown point is above all others.
  claim every k, finding in findings.list() {
    band_shade(bands[k], gap_byte) > blank
      and (band_shade(bands[k], gap_byte) >= GapBand.unknown.shade()) == (finding.capacity is none)
  }

  claim every k in findings.points.count..batch_size { bands[k] == 0 }

  var bits = [u64(0); batch_size]
  for k in 0..batch_size {
    loads = findings.yield_loads
    bits[k] = gap_bit(findings.is_known(k), loads[0][k], loads[1][k], loads[2][k])
  }

  spec gap_bits = bits
  add_margin_bits(findings, :pull, load, edit bits)
  add_margin_bits(findings, :shear, load, edit bits)
  add_margin_bits(findings, :distortion, load, edit bits)
  for k in 0..batch_size { bands[k] = u32.wrap(bits[k]) }
  prove every k in 0..batch_size {
    band_shade(bands[k], gap_byte) == band_shade(u32.wrap(gap_bits[k]), gap_byte)
      and every theory: Theory {
        band_shade(bands[k], Int(theory)) == band_in(findings, k, theory, load).shade()
      }
  } by {
    bytes_stay_apart(
      gap_bits[k],
      band_in(findings, k, :pull, load),
      band_in(findings, k, :shear, load),
      band_in(findings, k, :distortion, load),
    )
  }

  bands[findings.points.count..].fill(0)
}

spec fn band_in(findings: Findings, lane: Size, theory: Theory, load: Load) -> MarginBand {
  opaque

  require lane < batch_size

  if findings.is_known(lane) {
    band_of(findings.yield_loads[Int(theory)][lane], load)
  } else {
    :unknown
  }
}

spec fn bit_of(band: MarginBand, theory: Theory) -> u64 {
  (u64(1) <<% (8 * Int(theory))) <<% Int(band)
}

inline fn add_margin_bits(
  findings: Findings,
  theory: Theory,
  load: Load,
  edit bits: [u64; batch_size],
) {
  claim every k in 0..batch_size {
    bits[k] == (old bits)[k] | bit_of(band_in(findings, k, theory, load), theory)
  }

  (loads, first) = (findings.yield_loads[Int(theory)], u64(1) << (8 * Int(theory)))
  for k in 0..batch_size {
    bits[k] |= margin_bit(findings.is_known(k), loads[k], load, first)
  }
}

proof fn bytes_stay_apart(gap: u64, pull: MarginBand, shear: MarginBand, distortion: MarginBand) {
  require gap & margin_bits == 0

  bands =
    u32.wrap(gap | bit_of(pull, :pull) | bit_of(shear, :shear) | bit_of(distortion, :distortion))
  claim band_shade(bands, Int(Theory.pull)) == pull.shade()
  claim band_shade(bands, Int(Theory.shear)) == shear.shade()
  claim band_shade(bands, Int(Theory.distortion)) == distortion.shade()
  claim band_shade(bands, gap_byte) == band_shade(u32.wrap(gap), gap_byte)
}
