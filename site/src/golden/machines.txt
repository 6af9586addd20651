warm_up 1: sort_down take_reverse | add_reverse take_start
gentle 1: take_reverse rotate | reverse sort_up double halve
gentle 2: sort_up take_reverse | swap_halves flip add_reverse add_digits
gentle 3: gaps flip | take_reverse add_start take_start add_digits
gentle 4: sort_down halve | reverse rotate gaps add_start
gentle 5: add_reverse multiply_halves | sort_up take_reverse add_digits double
gentle 6: take_reverse sort_down | flip nudge gaps take_start
gentle 7: nudge halve | rotate flip take_reverse take_start
gentle 8: sort_down take_start | sort_up gaps double multiply_halves
gentle 9: gaps take_reverse | reverse rotate nudge add_start
gentle 10: multiply_halves double | swap_halves gaps add_reverse halve
gentle 11: flip halve | swap_halves sort_up gaps take_start
gentle 12: add_reverse take_reverse | rotate swap_halves gaps take_start
gentle 13: add_start multiply_halves | swap_halves sort_down add_reverse take_reverse
gentle 14: gaps nudge | rotate sort_down take_start halve
gentle 15: rotate take_reverse | reverse add_digits halve multiply_halves
gentle 16: halve sort_down | reverse rotate add_reverse take_start
gentle 17: multiply_halves add_reverse | swap_halves sort_up nudge take_reverse
gentle 18: take_reverse gaps | sort_down sort_up add_start add_digits
gentle 19: halve take_start | sort_down nudge add_start double
gentle 20: take_reverse sort_up | sort_down gaps add_start halve
gentle 21: halve nudge | reverse gaps add_reverse multiply_halves
gentle 22: take_reverse multiply_halves | reverse sort_up gaps halve
gentle 23: take_reverse add_reverse | rotate swap_halves sort_down sort_up
gentle 24: halve flip | reverse rotate double multiply_halves
gentle 25: multiply_halves take_reverse | sort_down add_reverse take_start double
gentle 26: take_reverse rotate | reverse swap_halves sort_down take_start
gentle 1000: multiply_halves take_reverse | rotate sort_down double halve
gentle 9999: halve flip | rotate sort_down nudge add_reverse
tricky 1: halve rotate add_reverse | sort_up flip nudge take_reverse take_start
tricky 2: gaps take_reverse halve | reverse rotate flip add_reverse add_digits
tricky 3: gaps halve reverse | swap_halves sort_down add_reverse take_reverse add_start
tricky 4: take_reverse rotate add_digits | reverse sort_up nudge take_start double
tricky 5: double sort_up nudge | reverse rotate add_reverse take_reverse multiply_halves
tricky 6: take_reverse swap_halves gaps | reverse rotate sort_up add_reverse double
tricky 7: take_reverse rotate halve | reverse swap_halves add_start take_start add_digits
tricky 8: gaps multiply_halves reverse | sort_down nudge take_reverse take_start add_digits
tricky 9: halve add_digits flip | sort_up nudge take_start double multiply_halves
tricky 10: double add_start gaps | reverse add_reverse take_reverse take_start halve
tricky 11: nudge gaps flip | sort_up add_start take_start double halve
tricky 12: flip halve add_digits | reverse swap_halves sort_down take_reverse take_start
tricky 13: gaps sort_up add_digits | reverse swap_halves flip take_reverse take_start
tricky 14: add_digits nudge halve | reverse flip gaps add_reverse multiply_halves
tricky 15: halve add_reverse gaps | sort_down sort_up flip double multiply_halves
tricky 16: take_reverse sort_up multiply_halves | reverse rotate sort_down add_reverse add_digits
tricky 17: double reverse multiply_halves | swap_halves nudge gaps add_start halve
tricky 18: nudge add_reverse multiply_halves | reverse swap_halves sort_up flip take_reverse
tricky 19: rotate double add_reverse | reverse sort_down sort_up nudge take_reverse
tricky 20: halve double gaps | sort_down add_reverse take_reverse take_start multiply_halves
tricky 21: halve gaps swap_halves | reverse sort_down flip take_reverse add_digits
tricky 22: take_reverse multiply_halves nudge | swap_halves sort_down sort_up take_start halve
tricky 23: sort_down gaps multiply_halves | rotate sort_up nudge add_start take_start
tricky 24: add_digits gaps reverse | swap_halves take_reverse add_start double halve
tricky 25: multiply_halves sort_up take_reverse | swap_halves sort_down flip nudge take_start
tricky 26: sort_up take_start swap_halves | reverse rotate flip add_start add_digits
tricky 27: halve take_reverse gaps | reverse nudge take_start add_digits double
tricky 28: gaps add_reverse halve | sort_up flip add_start take_start double
tricky 29: swap_halves take_start gaps | rotate sort_up flip add_start add_digits
tricky 30: add_digits add_reverse gaps | sort_up flip take_reverse take_start double
tricky 82: halve add_start add_reverse | rotate sort_down flip take_reverse add_digits
tricky 83: rotate add_reverse halve | swap_halves flip nudge take_reverse take_start
tricky 256: add_reverse add_start sort_up | reverse rotate sort_down gaps take_start
tricky 358: reverse add_start take_reverse | swap_halves sort_up gaps add_reverse halve
tricky 1000: add_digits gaps take_reverse | reverse sort_up flip nudge add_start
tricky 9999: add_digits take_reverse sort_up | nudge add_reverse take_start double multiply_halves
fiendish 1: sort_up nudge take_start multiply_halves | rotate swap_halves sort_down flip add_reverse double
fiendish 2: multiply_halves double take_reverse add_reverse | swap_halves sort_down nudge gaps take_start halve
fiendish 3: gaps halve nudge add_reverse | reverse rotate sort_up take_reverse add_digits double
fiendish 4: rotate flip add_digits add_reverse | reverse sort_up nudge gaps add_start take_start
fiendish 5: take_reverse swap_halves add_digits halve | reverse rotate sort_up take_start double multiply_halves
fiendish 6: add_digits rotate reverse take_reverse | flip gaps add_reverse add_start halve multiply_halves
fiendish 7: multiply_halves flip take_start take_reverse | rotate swap_halves sort_down add_reverse add_start add_digits
fiendish 8: add_reverse add_digits reverse take_reverse | sort_down flip nudge gaps double multiply_halves
fiendish 9: take_reverse double sort_down nudge | rotate swap_halves sort_up add_reverse add_start halve
fiendish 10: add_digits add_reverse nudge sort_down | flip gaps take_start double halve multiply_halves
fiendish 11: flip nudge gaps take_reverse | rotate sort_down add_reverse add_digits double multiply_halves
fiendish 12: take_reverse add_digits sort_down halve | swap_halves sort_up flip gaps add_start double
fiendish 13: sort_up take_reverse gaps halve | rotate swap_halves sort_down flip add_digits multiply_halves
fiendish 14: add_start gaps sort_down nudge | reverse sort_up add_reverse take_reverse add_digits multiply_halves
fiendish 15: sort_up take_reverse rotate flip | reverse sort_down gaps add_start add_digits multiply_halves
fiendish 16: sort_down flip double take_reverse | rotate nudge add_reverse add_start take_start multiply_halves
fiendish 17: add_start multiply_halves gaps sort_up | swap_halves sort_down flip take_reverse take_start double
fiendish 18: take_reverse sort_down swap_halves flip | reverse nudge gaps add_start take_start multiply_halves
fiendish 19: swap_halves take_start add_digits add_reverse | reverse sort_down sort_up flip nudge halve
fiendish 20: swap_halves add_digits sort_down gaps | sort_up nudge add_reverse add_start double multiply_halves
fiendish 21: take_reverse sort_up add_digits reverse | gaps add_reverse take_start double halve multiply_halves
fiendish 22: reverse take_start multiply_halves sort_up | rotate swap_halves nudge gaps take_reverse add_digits
fiendish 23: multiply_halves double reverse swap_halves | rotate sort_up flip add_reverse take_start halve
fiendish 24: sort_up swap_halves double take_reverse | reverse rotate flip gaps take_start add_digits
fiendish 25: sort_up gaps nudge add_reverse | rotate sort_down take_start add_digits double multiply_halves
fiendish 26: take_reverse sort_up flip swap_halves | sort_down nudge add_reverse add_start double multiply_halves
fiendish 27: flip multiply_halves swap_halves add_reverse | reverse sort_down gaps take_start add_digits double
fiendish 28: rotate halve multiply_halves take_reverse | reverse swap_halves flip add_start add_digits double
fiendish 29: nudge sort_up double swap_halves | rotate sort_down take_reverse take_start add_digits halve
fiendish 30: add_reverse halve multiply_halves reverse | rotate sort_up nudge gaps take_reverse add_digits
fiendish 100: gaps take_reverse sort_up reverse | rotate swap_halves add_reverse add_start double multiply_halves
fiendish 256: take_reverse halve rotate nudge | reverse sort_up add_reverse add_start take_start add_digits
fiendish 1000: add_digits rotate add_reverse multiply_halves | reverse sort_up flip gaps double halve
fiendish 9999: double flip sort_up swap_halves | reverse add_reverse take_reverse take_start add_digits halve
