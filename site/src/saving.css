/* Its button keeps to the left, since it moves up to the line of "Unpin" when that's pressed. */
#other-tab p { flex-basis: 100%; }
