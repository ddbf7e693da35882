// The round patch of the flat that a shower falls on, or that a gust blows on.
import shading { Vec2 }

pub data Patch { at: Vec2, radius: F32 }
