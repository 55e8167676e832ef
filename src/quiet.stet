// Says whether a function that --quiet named is running.
import ./place { Address }

// Whether each instruction is in a quiet function. The list is empty if no function is quiet.
pub data Quiet { by_site: List<Bool> = [] }

// Whether the instruction is in a quiet function, or in something that one has called.
pub spec fn Quiet.runs_quietly(self, site: Int, callers: [Address]) -> Bool {
  @by_site.get(site) == true or any caller in callers { @by_site.get(caller) == true }
}

pub inline fn Quiet.is_running(self, site: Address, callers: [Address]) -> Bool {
  claim result == @runs_quietly(site, callers)

  not @by_site.is_empty() and (@by_site[site] or callers.any(caller => @by_site[caller]))
}
