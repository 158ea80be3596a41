// Where the viewer is looking.
import shading { vec2 }
import extra/gestures { Motion }
import ../picture/camera { Camera }

pub var eye = Camera { center: vec2(-13.5, 0), zoom: 56, window: vec2(1280, 800) }

pub fn resize(width: Int, height: Int) {
  @eye.window = vec2(F32(max(width, 1)), F32(max(height, 1)))
}

pub fn follow(motion: Motion) { @eye.follow(motion) }
