// A link's ends and a recovery site are each a host or a whole cluster.
import json { Json }
import ./names { Name }
import ./paths

// In JSON, it's {"host":"esx-1"} or {"cluster":"prod"}.
pub type PlaceName = host(Name) | cluster(Name)
pub PlaceName is Json

pub fn PlaceName.path(self) -> Text {
  match self {
    :host(name) => paths.of_host(name)
    :cluster(name) => paths.of_cluster(name)
  }
}

// A table keeps a place in two columns, so that each can have a foreign key.
pub fn PlaceName.host_column(self) -> Name? {
  if self is :host(name) { name } else { none }
}

pub fn PlaceName.cluster_column(self) -> Name? {
  if self is :cluster(name) { name } else { none }
}

pub fn from_columns(host: Name?, cluster: Name?) -> PlaceName? {
  if host is some(name) { :host(name) } else { :cluster(try cluster) }
}

test "a place reads back from its columns" (place: PlaceName) {
  expect from_columns(place.host_column(), place.cluster_column()) == place
}
