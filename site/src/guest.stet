// What the guest has made, and the ways to change it.
import ./crease { Crease }
import ./napkin { Napkin }

pub var current = Napkin()

pub fn fold(next: Crease) { _ = @current.fold(next) }
pub fn unfold() { @current.unfold() }
pub fn open() { @current.open() }
