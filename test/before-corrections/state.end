
171362364 10776 27 2 5151
