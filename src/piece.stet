// A model or a part, which either stands still or has a pose for each of its frames.
import ./model { Model }
import ./pose { Heading, Paint, Placement, Pose, Spot }
import ./vector { Vector }

// A put's X, Y or Z. A range runs either way, and includes its ends.
pub type Offset = fixed(Int) | range(first: Int, last: Int)

pub fn Offset.lowest(self) -> Int {
  match self {
    :fixed(value) => value
    :range(first, last) => min(first, last)
  }
}

fn Offset.frame_count(self) -> Int? {
  if self is :range(first, last) { (last - first).abs() + 1 } else { none }
}

fn Offset.in_frame(self, frame: Int) -> Int {
  match self {
    :fixed(value) => value
    :range(first, last) => if last < first { first - frame } else { first + frame }
  }
}

pub data Put { facing: Heading, x: Offset, y: Offset, z: Offset, paint: Paint }

fn Put.in_frame(self, frame: Int) -> Placement {
  at = Vector { x: @x.in_frame(frame), y: @y.in_frame(frame), z: @z.in_frame(frame) }
  Placement { facing: @facing, at, paint: @paint }
}

pub data UnevenFrames {}

// A range such as 3..3 gives one frame, which isn't the same as having none.
pub type Piece { pub readonly poses: List<Pose>, pub readonly has_frames: Bool = false }
  claim @poses.size >= 1 and (@has_frames or @poses.size == 1)
  claim every pose in @poses { pose.has_base_of(@poses[0]) }

pub fn Piece.new(take grid: Model) -> Piece { Piece { poses: [Pose(grid)] } }

pub fn Piece.turned_base(self, facing: Heading) -> Piece {
  Piece { poses: [@poses[0].turned_base(facing)] }
}

fn Piece.frame_count(self) -> Int? {
  if @has_frames { @poses.size } else { none }
}

fn Piece.in_frame(self, frame: Int) -> read Pose {
  @poses[if @has_frames { frame } else { 0 }]
}

// If this fails, some frames may already have changed.
pub fn Piece.put(edit self, other: Piece, put: Put) {
  claim every pose in @poses { pose.has_base_of((old @poses)[0]) }
  claim if succeeds {
    every frame, pose in @poses { is_put_in(pose, old self, other, put, frame) }
  }

  // Whatever has frames has as many as the result, which has none unless one of them does.
  spec counts = [
    (old self).frame_count(),
    other.frame_count(),
    put.x.frame_count(),
    put.y.frame_count(),
    put.z.frame_count(),
  ]
  claim if succeeds {
    counts.has(@frame_count())
      and every given in counts { given is none or given == @frame_count() }
  }

  var count = @frame_count()
  for brought in [
    other.frame_count(),
    put.x.frame_count(),
    put.y.frame_count(),
    put.z.frame_count(),
  ] {
    count = count else brought
    if brought is not none and brought != count { fail UnevenFrames {} }
  }

  @has_frames = count is not none
  pose_count = count else 1
  for frame in 0..pose_count {
    invariant min(frame + 1, pose_count) <= @poses.size <= pose_count
    invariant every at, pose in @poses {
      if at < frame {
        is_put_in(pose, old self, other, put, at)
      } else {
        pose == (old self).in_frame(at)
      }
    }

    // New frames are made one at a time, so a huge range goes too far before it fills the memory.
    if @poses.size < pose_count { @poses.push(@poses[frame]) }
    @poses[frame].put(other.in_frame(frame), put.in_frame(frame))
  }
}

// The pose is this frame of the host, with the same frame of the other piece put over it.
spec fn is_put_in(pose: Pose, host: Piece, other: Piece, put: Put, frame: Size) -> Bool {
  every spot: Spot {
    pose.cube_at(spot)
      == (other.in_frame(frame).brings(put.in_frame(frame), spot)
        else host.in_frame(frame).cube_at(spot))
  }
}
