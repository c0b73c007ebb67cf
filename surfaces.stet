// Graphs drawn on surfaces.

pub module

import ./src/darts
import ./src/rings

pub type Dart = darts.Dart
pub type OrderError = rings.OrderError
