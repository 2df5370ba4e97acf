// Drafts the switching order for a repair.
import ./network { Network }
import ./order { Order, Step }
import ./section { Section }

pub data Plan { section: Section, order: Order }

// The network has to be safe as it stands.
pub fn plan(network: Network, section: Section) -> Plan {
  steps = section.boundary
    .filter(link => network.links[link].starts_closed())
    .map(link => Step { link, closes: false })
  rehearsed = order.rehearse(network, steps, section.parts) catch fault {
    panic("the planned steps failed their rehearsal: {fault}")
  }

  Plan { section, order: rehearsed }
}
