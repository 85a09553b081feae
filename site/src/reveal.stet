// What everyone sees once a relay has ended.
import ../../src/tales { Telling }
import ./versions { Versions }

pub view Reveal(title: Text, tellings: [Telling]) {
  <Versions title={title} tellings={tellings}/>
}
