// What a story says, in any trench: its title, its argument and its clips.
import ./clips { Clip }

// With more clips than this, a section would take too long to rebuild while one is dragged.
pub const max_clips = 40

// One excavator's account of how the wall formed.
pub data Account { title: Text, argument: Text, clips: List<Clip> } where clips.size <= max_clips

// The part of an account that's in words.
pub data Heading { title: Text, argument: Text }

pub fn Account.heading(self) -> Heading { Heading { title: @title, argument: @argument } }

// Whether any clip lays a measured trench's layer, as no story in an invented trench may.
pub fn Account.lays_own_layers(self) -> Bool {
  @clips.any(clip => clip.work.layer() is some(:own(_)))
}

pub fn empty_account() -> Account { Account { title: "My story", argument: "", clips: [] } }
