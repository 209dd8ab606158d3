// What a tap on a stall does, and the suspect that one has chosen.
import ../rules/plan { Stall }

pub type Tap = chalk | suspect | ask

// You can ask a question while you're choosing a suspect, and go on choosing after it.
var is_asking = false
pub var is_choosing = false
pub var suspect: Stall? = none

pub live next: Tap = if @is_asking { :ask } else if @is_choosing { :suspect } else { :chalk }

pub fn begin_asking() { @is_asking = true }
pub fn stop_asking() { @is_asking = false }

pub fn begin_choosing() {
  stop_asking()
  @is_choosing = true
}

pub fn choose(stall: Stall) { @suspect = stall }

pub fn stop_choosing() {
  @is_choosing = false
  @suspect = none
}
