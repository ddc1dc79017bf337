// What lies beside the sheet, or on a narrow screen slides up over the foot of it.
import ../state/desk
import ../state/reading
import ./guide { Guide }
import ./what_if { WhatIf }
import ./working { WorkingSlip }

pub view Margin() {
  is_idle = reading.trail.is_empty() and not desk.is_in_pencil

  <aside class.idle={is_idle}>
    if is_idle { <Guide/> }
    if desk.is_in_pencil { <WhatIf/> }
    if not reading.trail.is_empty() { <WorkingSlip/> }
  </aside>
}
