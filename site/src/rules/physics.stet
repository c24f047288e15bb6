// How fast gas moves, and what it costs to push it. Pressures are in bar, flows are in tonnes an
// hour, and a load is in percent.

// The pipe is worked out ten minutes at a time.
pub const steps_per_hour = 6

// At full load, a station multiplies the pressure that reaches it by 1.45.
const full_boost = 0.45

const conductance = 27.0

// Below this difference of squared pressures, flow is nearly in proportion to it. A bare square
// root is so steep near zero that still gas would slosh from step to step.
const gentle_drive = 600.0

// A stopped station lets gas through its bypass, and check valves stop any flow back.
pub fn flow(upstream: F64, downstream: F64, load: F64) -> F64 {
  max(0.0, two_way_flow(upstream, downstream, load))
}

// Flow in a long pipe goes as the root of the difference of the squared pressures, as in Weymouth's
// equation.
pub fn two_way_flow(upstream: F64, downstream: F64, load: F64) -> F64 {
  pushed = upstream * (1.0 + full_boost * load / 100.0)
  drive = pushed * pushed - downstream * downstream
  conductance * drive / (drive.abs() + gentle_drive).sqrt()
}

// The share of the passing gas that a station burns. It rises faster than the load does, to 1.5%,
// so steady running is cheaper than bursts.
pub fn fuel_share(load: F64) -> F64 { load * (50.0 + load) / 1_000_000.0 }

expect flow(60.0, 60.0, 0.0) == 0.0
expect flow(50.0, 60.0, 0.0) == 0.0
expect flow(50.0, 40.0, 0.0).is_near(627.4, 0.1)  // 27 × 900 / √1500
expect flow(40.0, 58.0, 100.0).is_near(0.0, 0.001)
expect flow(60.0, 70.0, 100.0).is_near(1260.4, 0.1)  // 60 bar is raised to 87.
expect fuel_share(0.0) == 0.0 and fuel_share(100.0) == 0.015
