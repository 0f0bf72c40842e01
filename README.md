# Where the Echo Comes From

A drill for room acoustics trainees, written in Stet. SPEC.md describes it.
