# Notes

## Open questions
- **How big a hole can a room have?** The spec doesn't say what "enclosed" means. If one missing
  block made a cabin outdoors, there would be no room to explain and no draft to trace. So a gap
  one block wide (a missing log, an empty doorway) is a hole in a room, and an opening of 2 by 2
  lets the outdoors in. The price is that a deep alley one block wide is a room too, with no roof.
- **Which room does a stove in a shared wall serve?** The one that it faces.
- **What if a room meets the requirements of two types?** It gets the one that's listed first.
- **Can the wind blow from the northeast?** Not today. It has the four directions that a block map
  can be turned to.

## Rules that must always hold
1. Every enclosed air cell belongs to exactly one room.
2. A reported draft always follows an unbroken open path to the outside.
3. Rotating the building and the wind together never changes a verdict.
4. Each furnishing serves only one room.
5. A room only counts as a type if it meets all of that type's requirements, and if it doesn't
   count, I'm told why.
6. The blocks that are blamed are the ones at fault, so mending them isn't wasted work.
