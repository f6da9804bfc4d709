# Notes

## Open questions about the spec
- What makes one reply "fuller" than another? Here, a full answer tells three facts. The reply that tells more of them is fuller, and between two that tell as many, the one with more letters.
- Does the game end? Here it lasts one life: ten visits, from 1952 to 2042. Nothing is saved between runs.

## Rules that must always hold
1. No reply uses a letter more often than the lichen covers it.
2. A shortened answer never contradicts the full one it stands for.
3. The lichen gives the fullest answer it can spell.
4. When it can spell nothing suitable, the narrator says which letters it lacks, and those letters would be enough.
5. The lichen loses only the letters that I scrub, and the inscription never changes.
6. It grows first where I water, and stays off what I scrubbed until my next visit.
