1 bolts
end
