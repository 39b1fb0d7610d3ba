{"files":[{"id":"petty-1","progress":{"notes":{"shading":["trampled","trampled","trampled","trampled","spared","spared","spared","trampled","spared","trampled","spared","spared","spared","spared","trampled","spared","trampled","trampled","spared","spared","spared","trampled","trampled","spared","spared","spared","spared","spared","spared","spared","spared","spared","spared","spared","spared","spared","spared","spared","spared","spared","spared","spared","spared","spared","spared","spared","spared","spared","spared"],"marks":["mistaken","reliable","reliable","unmarked","mistaken","reliable","reliable","unmarked","reliable","mistaken","reliable","unmarked","reliable","mistaken","unmarked","unmarked","mistaken","reliable","unmarked","unmarked","unmarked","unmarked","unmarked","unmarked","unmarked","unmarked","unmarked","unmarked","unmarked","unmarked","unmarked","unmarked"]},"has_had_hint":false,"verdict":"guilty"},"win":{"verdict":"guilty","was_unaided":true}},{"id":"petty-2","progress":{"notes":{"shading":["undecided","undecided","undecided","undecided","undecided","spared","spared","trampled","undecided","undecided","undecided","undecided","spared","spared","undecided","undecided","undecided","undecided","spared","spared","spared","undecided","undecided","undecided","undecided","undecided","spared","spared","undecided","undecided","undecided","spared","undecided","spared","spared","spared","spared","spared","spared","spared","spared","spared","spared","spared","spared","spared","spared","spared","spared"],"marks":["unmarked","unmarked","unmarked","unmarked","unmarked","unmarked","unmarked","unmarked","unmarked","unmarked","unmarked","unmarked","unmarked","unmarked","unmarked","unmarked","unmarked","unmarked","unmarked","unmarked","unmarked","unmarked","unmarked","unmarked","unmarked","unmarked","unmarked","unmarked","unmarked","unmarked","unmarked","unmarked"]},"has_had_hint":false}}]}
