// Times the largest plots, with priorities and with none.
import ./hard_plots { run_long_axis, run_two_sizes }

fn main() {
  _ = run_two_sizes(1_000_000, 40.0, 0.2)
  run_long_axis(1_000_000)
}
