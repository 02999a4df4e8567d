// Rearranges icons across fixed-size pages, folders and a dock.

pub module

import ./core/arrangement

pub type Place = arrangement.Place

pub type Capacity = arrangement.Capacity

pub type Area = arrangement.Area

pub type Slot = arrangement.Slot

pub type Icon = arrangement.Icon
pub type Folder = arrangement.Folder
pub type Item = arrangement.Item
pub type Arrangement = arrangement.Arrangement
pub type ArrangementError = arrangement.ArrangementError
