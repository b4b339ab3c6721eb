// The help or the comparison, while one of them is covering the page.
import ./clock

pub type Overlay = help | comparison

pub var shown: Overlay? = none

pub fn show_help() { @shown = :help }

pub fn show_comparison() {
  clock.pause()
  @shown = :comparison
}

pub fn close() { @shown = none }
