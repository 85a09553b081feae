// What everyone in a tale may know about it.
import ../share/writing { Title }

pub data Tale { title: Title, host_id: Text }

pub fn Tale.people(self) -> List<Text> { [@host_id] }
