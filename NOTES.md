# Notes

## Open questions
- **How wide may the grout be where joints meet?** The spec refuses a hole wider than the joint, but
  leaves corners to the builder, and even a plain grid is 1.41 joints wide across each crossing. We
  allow a circle of up to 2.7 joints there, and only there. That lets eight 45° points meet (2.61),
  as in a pinwheel, and refuses ten 36° points (3.24).

## Rules that must always hold
1. A pattern that passes has no bare floor: every spot is under a tile or a joint.
2. In a pattern that passes, no tile lies on another or crowds its joint, counting the copies.
3. A gap and an overlap never cancel out, whatever their areas.
4. A hole wider than the joint is never taken for grout, even among sharp points.
5. A floor that fits is accepted, however its motif and repeat vectors are written.
6. Every rejection names the line or the tiles at fault.
7. Only a pattern that passes is drawn, and the drawing shows every tile in the patch.
