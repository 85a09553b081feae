// What everyone sees once a relay has ended.
import widgets/tabs
import ../../src/tales { Telling }
import ./joint_table { JointTable }
import ./skeleton_exhibit { SkeletonExhibit }
import ./versions { Versions }
import ./wanderings { Wanderings }

pub table Exhibit | label: Str {
  skeleton        | "Skeleton"
  versions        | "Versions"
  wanderings      | "Wanderings"
  joints          | "Joints"
}

pub view Reveal(title: Text, tellings: [Telling], edit show: Exhibit) {
  <tabs.Tabs
    id="exhibits"
    aria-label="Ways to look at the tale"
    items={Exhibit.all}
    selected={@show}
    on.select={@show = value}
  >
    view label(exhibit) { {exhibit.label} }
  </tabs.Tabs>
  <tabs.Panel id="exhibits">
    match @show {
      :skeleton => <SkeletonExhibit tellings={tellings}/>
      :versions => <Versions title={title} tellings={tellings}/>
      :wanderings => <Wanderings tellings={tellings}/>
      :joints => <JointTable tellings={tellings}/>
    }
  </tabs.Panel>
}
