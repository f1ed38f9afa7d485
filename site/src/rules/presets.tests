import ./motion
import ./helpers { is_close }

test "each standard is within a percent of its published total" {
  published = [6.06, 7.7, 1.04, 6.8, 14.1]
  for i, standard in Standard.all {
    expect is_close(motion.of(standard.profile()).acceleration, published[i], within: 0.01)
  }
}
