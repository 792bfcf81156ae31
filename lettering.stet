// Fits Japanese dialogue into a speech balloon, in columns that run from right to left.

import ./balloon
import ./layout
